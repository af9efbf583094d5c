// Which days the crews have room on. A free day is neither full nor paused.
import ../share/days { Day }
import ../share/places { Surface }
import ../share/progress { Summary }
import ./state { State }

// How many more repairs fit under the day's limit, or none if there's no limit.
pub fn room(db: State, surface: Surface, day: Day) -> Int? {
  (try db.policy.limits.for_surface(surface)) - db.booked_count(surface, day)
}

// `places_freed` is how many of the day's repairs are leaving it, and so don't count.
pub fn is_full(db: State, surface: Surface, day: Day, places_freed: Size = 0) -> Bool {
  room(db, surface, day) is some(left) and left + places_freed <= 0
}

pub fn is_paused(db: State, surface: Surface, day: Day) -> Bool {
  not db.pauses_on(surface, day).is_empty()
}

pub fn is_free(db: State, surface: Surface, day: Day) -> Bool {
  not is_full(db, surface, day) and not is_paused(db, surface, day)
}

// The first free weekday, from the day `start` on.
pub fn first_weekday(db: State, surface: Surface, start: Day) -> Day {
  claim result >= start and days.since_monday(result) <= 4 and is_free(db, surface, result)
  claim every earlier: Day {
    if start <= earlier < result {
      days.since_monday(earlier) > 4 or not is_free(db, surface, earlier)
    }
  }

  var day = days.next_weekday(start)
  while not is_free(db, surface, day) { day = days.next_weekday(day + 1) }
  day
}

pub type NoRoom = full | paused

// Returns why the crews can't take this request on that day, or none if they can.
pub fn why_no_room(db: State, request: Summary, day: Day, places_freed: Size = 0) -> NoRoom? {
  if request.facts.is_hazardous or day == request.facts.deadline() { return none }
  if is_paused(db, request.spot.surface, day) { return :paused }
  if request.booking?.day == day { return none }
  if is_full(db, request.spot.surface, day, places_freed: places_freed) { :full } else { none }
}
