// What the server saves. Rows are held in memory, and each change is
// synced to a log on disk before the reply is sent.
import server/members
import server/private_rows { Private }
import server/saved_state
import server/store
import ../share/days { Day }
import ../share/holds { DigDates, Facts }
import ../share/pauses { Pause }
import ../share/places { Spot, Surface }
import ../share/progress { Outcome, Summary }
import ./access
import ./allowance { Tally }
import ./news
import ./records {
  Dig, DigIndexes, HazardMark, Name, Note, PauseIndexes, Policy, Report, ReportIndexes, Request,
  RequestIndexes, SavedPause,
}
import ./roles { Role }
import ./rules

pub type State {
  pub names: store.Table<Text, Name> = store.Table(),  // by user id
  pub policy: Policy = Policy {},
  pub requests: store.Table<Int, Request, store.InMemory, RequestIndexes> = store.Table(),

  // The key is the request's id and the reporter's.
  pub reports: store.Table<(Int, Text), Private<Report>, store.InMemory, ReportIndexes> =
    store.Table(),

  // The key is the id of the request that was marked, and how many marks it had before.
  pub hazard_marks: store.Table<(Int, Int), Private<HazardMark>> = store.Table(),

  pub digs: store.Table<Int, Dig, store.InMemory, DigIndexes> = store.Table(),
  pub dig_notes: store.Table<Int, Private<Note>> = store.Table(),  // by the dig's id
  pub tallies: store.Table<Text, Tally> = store.Table(),           // by user id
  pub pauses: store.Table<Int, SavedPause, store.InMemory, PauseIndexes> = store.Table(),

  // Requests and digs are numbered, so that people can quote one over the phone.
  pub last_request_id: Int = 1000,
  pub last_dig_id: Int = 0,
  pub last_pause_id: Int = 0,
  last_closing_number: Int = 0,
}

pub State is store.Tables

pub const database = saved_state.Database<State>.new()

// Users sign in with an email address that they've shown is theirs. Their session is in a cookie.
pub const store_options: saved_state.Options = saved_state.Options {
  members: members.Options {
    token_transport: :cookie,
    names: :confirmed_emails,
    // So that an admin who leaves can be removed by another.
    top_role: Role.admin.rank(),
  },
}

pub State is saved_state.Stored {
  keeps_members = true
  keeps_jobs = true
  staff_role = Role.coordinator.rank()  // The lowest rank for an export that takes `Staff`.

  fn add_to_change(before: State, edit after: State, edit tx: saved_state.Tx) {
    allowance.count(before, edit after, tx)
    news.add_to_outbox(before, after, edit tx)
  }

  // This runs after every change, whichever mutation, job or sign-up made it. If a rule is broken,
  // nothing is saved.
  fn rules(before: State, after: State, edit tx: saved_state.Tx) {
    // A new table won't compile until it's listed here, as a reminder to give it a rule.
    State {
      names: _,
      policy: _,
      requests: _,
      reports: _,
      hazard_marks: _,
      digs: _,
      dig_notes: _,
      tallies: _,
      pauses: _,
      last_request_id: _,
      last_dig_id: _,
      last_pause_id: _,
      last_closing_number: _,
    } = after

    rules.check_permissions(before, after, edit tx)
    rules.check_records(before, after, edit tx)
    rules.check_merges(before, after, edit tx)
    rules.check_bookings(before, after, edit tx)
  }
}

pub fn State.open_request_at(self, spot: Spot) -> Int? {
  claim if result is some(id) {
    @requests.row(id) is some(saved) and saved.closing is none and saved.spot.key() == spot.key()
  }

  @requests.all_with_key(it => it.open_spot, spot.key()).keys().first()
}

// Counts the open requests that are booked for the day, whether or not they're firm or hazards.
pub fn State.booked_count(self, surface: Surface, day: Day) -> Int {
  claim result == @places_taken(surface, day)

  // Each open request's booking takes a place, and nothing else does.
  claim every id: Int {
    @requests.rows_with(it => it.booked, (Int(surface), day)).has(id)
      == (@requests.row(id) is some(saved)
        and saved.closing is none
        and saved.spot.surface == surface
        and saved.booking?.day == day)
  }

  @requests.count_by(it => it.booked, (Int(surface), day))
}

// The store counts no higher than this.
pub spec fn State.places_taken(self, surface: Surface, day: Day) -> Int {
  min(@requests.rows_with(it => it.booked, (Int(surface), day)).size(), 1 << 50)
}

// The pauses whose last day is `day` or later, with the first to end first.
pub fn State.pauses_from(self, day: Int) -> List<Pause> {
  claim every id: Int {
    if @pauses.row(id) is some(saved) and saved.last >= day { result.has(saved.shown(id)) }
  }

  claim every pause in result {
    @pauses.row(pause.id) is some(saved) and pause == saved.shown(pause.id)
  }

  @pauses.all_by(it => it.last).from(day).to_list().map(((id, saved)) => saved.shown(id))
}

// Says that a saved pause has this id, and stops that surface on that day.
pub spec fn State.is_paused_by(self, id: Int, surface: Surface, day: Day) -> Bool {
  @pauses.row(id) is some(saved)
    and saved.first <= day <= saved.last
    and saved.surfaces.has(surface)
}

pub fn State.pauses_on(self, surface: Surface, day: Day) -> List<Pause> {
  claim every id: Int {
    @is_paused_by(id, surface, day) == result.any(pause => pause.id == id)
  }

  claim every pause in result { pause.has_day(day) and @is_paused_by(pause.id, surface, day) }
  claim result.is_empty() or @is_paused_by(result[0].id, surface, day)

  @pauses_from(day).filter(it => it.stops(surface, day))
}

// The ids of the pauses on that day, whatever their surfaces.
pub fn State.pause_ids_on(self, day: Day) -> List<Int> {
  claim every id: Int {
    result.has(id) == (@pauses.row(id) is some(saved) and saved.first <= day <= saved.last)
  }

  @pauses_from(day).filter(it => it.has_day(day)).map(it => it.id)
}

// Returns the patch's last request to close, if that was lately closed without repair.
pub fn State.lately_declined_at(self, spot: Spot, today: Day) -> Int? {
  claim if result is some(id) {
    @requests.row(id) is some(saved)
      and saved.spot.key() == spot.key()
      and saved.closing is some(closing)
      and closing.outcome is :declined
      and today <= closing.day + 60
  }

  id = try @requests
    .all_by(it => it.closed_spot)
    .under(spot.key())
    .reversed()
    .limit(1)
    .keys()
    .first()
  closing = try @requests.get(id)?.closing
  if closing.outcome is :declined and closing.is_recent(today) { id } else { none }
}

// Marks a saved request as a hazard on the word of `name`, unless it's marked already.
pub fn State.mark_hazardous(edit self, id: Int, name: Str, today: Day) {
  var request = @requests.get(id) else panic("only a saved request is marked")
  if request.is_hazardous { return }
  request.mark_hazardous(today)
  @requests.put(id, request)
  mark = Private(access.the_utility, HazardMark { name, day: today })
  @hazard_marks.insert((id, @hazard_marks.count_under(id)), mark)
}

// Closes the request, and saves it.
pub fn State.close(
  edit self,
  id: Int,
  take request: Request,
  today: Day,
  outcome: Outcome,
  note: Str,
) {
  request.close(today, outcome, note)
  @last_closing_number += 1
  request.closing_number = @last_closing_number
  @requests.put(id, request)
}

// Says that these are the dates of a saved dig, which covers the spot and hasn't been canceled.
spec fn State.is_live_dig_at(self, spot: Spot, dates: DigDates) -> Bool {
  @digs.row(dates.id) is some(dig)
    and (dig.work, dig.start, dig.end) == (dates.work, dates.start, dates.end)
    and not dig.is_canceled
    and dig.stretch.has_house(spot.house)
    and places.street_key(dig.stretch.street) == places.street_key(spot.street)
}

// The digs that cover a spot, apart from those that were canceled or ended before the day `since`.
pub fn State.digs_at(self, spot: Spot, since: Int) -> List<DigDates> {
  claim every id: Int {
    if @digs.row(id) is some(dig) and dig.stretch.covers(spot) and not dig.is_canceled {
      dig.end < since or result.has(dig.dates(id))
    }
  }

  claim every dates in result { @is_live_dig_at(spot, dates) and dates.end >= since }

  on_street = @digs.all_with_key(it => it.street, places.street_key(spot.street)).to_list()
  prove every id: Int {
    if @digs.row(id) is some(dig) and dig.stretch.covers(spot) { on_street.has((id, dig)) }
  }

  on_street
    .filter(
      ((_, dig)) => dig.stretch.has_house(spot.house) and not dig.is_canceled and dig.end >= since
    )
    .map(((id, dig)) => dig.dates(id))
}

// A shorter maximum wait applies at once, but a longer one doesn't undo what was promised.
pub fn State.facts(self, request: Request) -> Facts {
  claim result.reported_on == request.reported_on and result.is_hazardous == request.is_hazardous
  claim result.max_wait == min(request.max_wait, @policy.max_wait)
  claim result.settling_days == match request.spot.surface {
    :sidewalk => @policy.sidewalk_days
    :driveway => @policy.driveway_days
    :lawn => @policy.lawn_days
  }

  // Only these digs can hold it, so a canceled dig holds nothing, and nor does one somewhere else.
  claim every dates in result.digs { @is_live_dig_at(request.spot, dates) }

  // No dig is overlooked, unless it had settled before the first report.
  claim every id: Int {
    if @digs.row(id) is some(dig) and dig.stretch.covers(request.spot) and not dig.is_canceled {
      dig.end + result.settling_days < request.reported_on or result.digs.has(dig.dates(id))
    }
  }

  settling_days = @policy.settling_days(request.spot.surface)
  Facts {
    reported_on: request.reported_on,
    max_wait: min(request.max_wait, @policy.max_wait),
    settling_days,
    is_hazardous: request.is_hazardous,
    digs: @digs_at(request.spot, request.reported_on - settling_days),
  }
}

// The pauses that put the request's booking in doubt.
pub fn State.pauses_against(self, request: Request, facts: Facts) -> List<Pause> {
  claim every pause in result {
    request.booking is some(it)
      and @is_paused_by(pause.id, request.spot.surface, it.day)
      and it.yields_to(pause, facts)
  }

  booking = request.booking else return []
  @pauses_on(request.spot.surface, booking.day).filter(pause => booking.yields_to(pause, facts))
}

pub fn State.summary(self, id: Int, request: Request, today: Day) -> Summary {
  claim result.facts == @facts(request) and result.today == today
  claim result.id == id and result.spot == request.spot
  claim result.booking == request.booking and result.closing == request.closing
  claim result.pauses == @pauses_against(request, result.facts)

  claim every pause in result.pauses {
    request.booking is some(it)
      and @is_paused_by(pause.id, request.spot.surface, it.day)
      and it.yields_to(pause, result.facts)
  }

  facts = @facts(request)
  Summary {
    id,
    revision: request.history.size,
    spot: request.spot,
    facts,
    booking: request.booking,
    pauses: @pauses_against(request, facts),
    closing: request.closing,
    today,
  }
}

// No pause is overlooked for a booking that shows as firm.
pub proof fn firm_bookings_avoid_pauses(db: State, id: Int, request: Request, today: Day) {
  claim if db.summary(id, request, today) returns shown {
    if shown.stage() returns stage {
      every pause_id: Int {
        if stage is :booked
            and request.booking is some(it)
            and db.is_paused_by(pause_id, request.spot.surface, it.day) {
          request.is_hazardous or (it.day == it.basis.deadline() and it.known_pauses.has(pause_id))
        }
      }
    }
  }
}

// No dig is called news unless a crew has changed one, or the request is now at another address.
// Its first report, its surface and the waits may all have changed.
pub proof fn known_digs_are_no_news(
  booked: State,
  was: Request,
  db: State,
  request: Request,
  pauses: [Pause],
) {
  require every id: Int { db.digs.row(id) == booked.digs.row(id) }
  require request.spot.house == was.spot.house
  require places.street_key(request.spot.street) == places.street_key(was.spot.street)

  claim if booked.facts(was) returns basis {
    if request.booking is some(it) and it.basis == basis and db.facts(request) returns facts {
      if it.doubt(facts, pauses) returns doubt { doubt is not some(:new_dig(_)) }
    }
  }
}
