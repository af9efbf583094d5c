// Finding a day's bookings and pauses.
part of state

// Counts the open requests that are booked for the day, whether or not they're firm or hazards.
pub fn State.booked_count(self, surface: Surface, day: Day) -> Int {
  claim result == @places_taken(surface, day)

  // Each open request's booking takes a place, and nothing else does.
  claim every id: Int {
    @requests.rows_with(it => it.booked, (Int(surface), day)).has(id)
      == (@requests.row(id) is some(saved)
        and saved.closing is none
        and saved.spot.surface == surface
        and saved.booking?.day == day)
  }

  @requests.count_by(it => it.booked, (Int(surface), day))
}

// The store counts no higher than this.
pub spec fn State.places_taken(self, surface: Surface, day: Day) -> Int {
  min(@requests.rows_with(it => it.booked, (Int(surface), day)).size(), 1 << 50)
}

// The pauses whose last day is `day` or later, with the first to end first.
pub fn State.pauses_from(self, day: Int) -> List<Pause> {
  claim every id: Int {
    if @pauses.row(id) is some(saved) and saved.last >= day { result.has(saved.shown(id)) }
  }

  claim every pause in result {
    @pauses.row(pause.id) is some(saved) and pause == saved.shown(pause.id)
  }

  @pauses.all_by(it => it.last).from(day).to_list().map(((id, saved)) => saved.shown(id))
}

// Says that a saved pause has this id, and stops that surface on that day.
pub spec fn State.is_paused_by(self, id: Int, surface: Surface, day: Day) -> Bool {
  @pauses.row(id) is some(saved)
    and saved.first <= day <= saved.last
    and saved.surfaces.has(surface)
}

pub fn State.pauses_on(self, surface: Surface, day: Day) -> List<Pause> {
  claim every id: Int {
    @is_paused_by(id, surface, day) == result.any(pause => pause.id == id)
  }

  claim every pause in result { pause.has_day(day) and @is_paused_by(pause.id, surface, day) }
  claim result.is_empty() or @is_paused_by(result[0].id, surface, day)

  @pauses_from(day).filter(it => it.stops(surface, day))
}

// The ids of the pauses on that day, whatever their surfaces.
pub fn State.pause_ids_on(self, day: Day) -> List<Int> {
  claim every id: Int {
    result.has(id) == (@pauses.row(id) is some(saved) and saved.first <= day <= saved.last)
  }

  @pauses_from(day).filter(it => it.has_day(day)).map(it => it.id)
}
