// Finding the digs that a request's date depends on.
part of state

// Says that these are the dates of a saved dig, which covers the spot and hasn't been canceled.
spec fn State.is_live_dig_at(self, spot: Spot, dates: DigDates) -> Bool {
  @digs.row(dates.id) is some(dig)
    and (dig.work, dig.start, dig.end) == (dates.work, dates.start, dates.end)
    and not dig.is_canceled
    and dig.stretch.has_house(spot.house)
    and places.street_key(dig.stretch.street) == places.street_key(spot.street)
}

// The digs that cover a spot, apart from those that were canceled or ended before the day `since`.
pub fn State.digs_at(self, spot: Spot, since: Int) -> List<DigDates> {
  claim every id: Int {
    if @digs.row(id) is some(dig) and dig.stretch.covers(spot) and not dig.is_canceled {
      dig.end < since or result.has(dig.dates(id))
    }
  }

  claim every dates in result { @is_live_dig_at(spot, dates) and dates.end >= since }

  on_street = @digs.all_with_key(it => it.street, places.street_key(spot.street)).to_list()
  prove every id: Int {
    if @digs.row(id) is some(dig) and dig.stretch.covers(spot) { on_street.has((id, dig)) }
  }

  on_street
    .filter(
      ((_, dig)) => dig.stretch.has_house(spot.house) and not dig.is_canceled and dig.end >= since
    )
    .map(((id, dig)) => dig.dates(id))
}

// A shorter maximum wait applies at once, but a longer one doesn't undo what was promised.
pub fn State.facts(self, request: Request) -> Facts {
  claim result.reported_on == request.reported_on and result.is_hazardous == request.is_hazardous
  claim result.max_wait == min(request.max_wait, @policy.max_wait)
  claim result.settling_days == match request.spot.surface {
    :sidewalk => @policy.sidewalk_days
    :driveway => @policy.driveway_days
    :lawn => @policy.lawn_days
  }

  // Only these digs can hold it, so a canceled dig holds nothing, and nor does one somewhere else.
  claim every dates in result.digs { @is_live_dig_at(request.spot, dates) }

  // No dig is overlooked, unless it had settled before the first report.
  claim every id: Int {
    if @digs.row(id) is some(dig) and dig.stretch.covers(request.spot) and not dig.is_canceled {
      dig.end + result.settling_days < request.reported_on or result.digs.has(dig.dates(id))
    }
  }

  settling_days = @policy.settling_days(request.spot.surface)
  Facts {
    reported_on: request.reported_on,
    max_wait: min(request.max_wait, @policy.max_wait),
    settling_days,
    is_hazardous: request.is_hazardous,
    digs: @digs_at(request.spot, request.reported_on - settling_days),
  }
}

// No dig is called news unless a crew has changed one, or the request is now at another address.
// Its first report, its surface and the waits may all have changed.
pub proof fn known_digs_are_no_news(
  booked: State,
  was: Request,
  db: State,
  request: Request,
  pauses: [Pause],
) {
  require every id: Int { db.digs.row(id) == booked.digs.row(id) }
  require request.spot.house == was.spot.house
  require places.street_key(request.spot.street) == places.street_key(was.spot.street)

  claim if booked.facts(was) returns basis {
    if request.booking is some(it) and it.basis == basis and db.facts(request) returns facts {
      if it.doubt(facts, pauses) returns doubt { doubt is not some(:new_dig(_)) }
    }
  }
}
