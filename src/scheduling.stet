// Booking a repair.
import calls { CallError, Seen }
import time
import server/backend { Now, User }
import ../share/bookings { Booking, DayProblem }
import ../share/days { Day }
import ../share/holds { Facts }
import ../share/places { Surface }
import ../share/progress { Summary }
import ./actions
import ./free_days { Obstacle }
import ./records { Note, Reason, Request }
import ./state { State }

// Makes a booking, moves one, or confirms one again.
export mutation book(
  user: User,
  now: Now,
  edit db: State,
  seen: Seen<Summary>,
  date: time.Date,
  note: Note,
) {
  // What's booked rests on exactly the digs that the coordinator's screen had.
  claim if succeeds {
    db.requests.row(seen.value.id)?.booking?.basis == seen.value.facts
  }

  // A booking that has just been confirmed is firm, and is for the day that was asked for.
  claim if succeeds {
    db.requests.row(seen.value.id) is some(saved)
      and saved.booking?.day == date.day_number()
      and if db.summary(seen.value.id, saved, seen.value.today) returns shown {
        if shown.stage() returns stage { stage is :booked }
      }
  } by {
    if succeeds and db.requests.row(seen.value.id) is some(saved) {
      if db.summary(seen.value.id, saved, seen.value.today) returns shown {
        prove shown.facts == seen.value.facts
        prove every pause in shown.pauses { false }
        prove shown.pauses.is_empty()
      }
    }
  }

  // A hazard that waits over a week is saved with a note, which was written for such a wait.
  claim if succeeds
      and seen.value.facts.is_hazardous
      and date.day_number() > db.policy.today(now) + 7 {
    not note.is_blank()
      and db.requests.row(seen.value.id)?.booking?.note == note
      and if (old db).requests.row(seen.value.id)?.booking is some(earlier) {
        earlier.note != note or (earlier.basis.is_hazardous and earlier.day >= date.day_number())
      }
  }

  today = db.policy.today(now)
  request = actions.begin(db, user, seen, :book, today)
  prove seen.value.today == today
  save_booking(edit db, request, seen.value, date.day_number(), note)
}

// Checks the day and the note, and then books the request. `current` is its summary as it is now.
pub fn save_booking(edit db: State, take request: Request, current: Summary, day: Day, note: Str) {
  proved require db.requests.row(current.id) == request and request.closing is none
  proved require current.spot == request.spot and current.booking == request.booking
  proved require current.facts == db.facts(request)

  claim db.requests.differs_only_at((old db).requests, current.id)
  claim if succeeds {
    db.requests.row(current.id) is some(saved)
      and is_rebooked(old request, saved, current.facts, day, note)
  }

  claim if succeeds {
    bookings.day_problem(current.facts, current.today, day, note) returns _
      and bookings.day_problem(current.facts, current.today, day, note) is none
      and current.facts.deadline() returns _
  }

  claim if succeeds and current.facts.is_hazardous and day > current.today + 7 {
    not note.is_blank()
  }

  // It takes up one place at most, and none if it had that day already.
  claim every surface: Surface, other: Day {
    is_new_place = (surface, other) == (current.spot.surface, day) and current.booking?.day != day
    db.places_taken(surface, other)
      <= (old db).places_taken(surface, other) + if is_new_place { 1 } else { 0 }
  }

  // Each pause on that day is one that the booking may override.
  claim if succeeds and not current.facts.is_hazardous {
    every id: Int {
      if (old db).is_paused_by(id, current.spot.surface, day) {
        day == current.facts.deadline()
          and db.requests.row(current.id)?.booking is some(it)
          and it.known_pauses.has(id)
      }
    }
  }

  // A note that's carried over only passes for a reason if it was written as one.
  claim if succeeds and current.booking is some(earlier) and earlier.note == note {
    if day > current.facts.deadline() { earlier.day > earlier.basis.deadline() }
      and if current.facts.is_hazardous and day > current.today + 7 {
        earlier.basis.is_hazardous and earlier.day >= day
      }
  }

  // No limit or pause turns away a hazard or a deadline. Only its day can, or an old note that's
  // given as the reason for a wait.
  claim if fails and (current.facts.is_hazardous or day == current.facts.deadline()) {
    needs_reason =
      day > current.facts.deadline() or (current.facts.is_hazardous and day > current.today + 7)
    bookings.day_problem(current.facts, current.today, day, note) is not none
      or (needs_reason and current.booking?.note == note)
  }

  if problem_with(current, day, note) is some(problem) { fail refusal(problem, current) }
  if free_days.obstacle(db, current, day) is some(obstacle) {
    fail crews_refusal(db, obstacle, request.spot.surface, day)
  }

  put_booking(edit db, request, current, day, note)
}

// Returns why the request can't have that day with that note, even if the crews have room.
pub fn problem_with(request: Summary, day: Day, note: Str) -> DayProblem? {
  (facts, today) = (request.facts, request.today)
  if bookings.day_problem(facts, today, day, note) is some(problem) { return problem }
  earlier = try request.booking
  if day > facts.deadline() and earlier.was_on_time_with(note) { return :unexplained }
  if bookings.keeps_hazard_waiting(facts, today, day)
      and earlier.note == note
      and not earlier.explains_hazard_until(day) {
    return :hazard_unexplained
  }

  none
}

// Books the request for a day that has been checked, and says so in its history.
pub fn put_booking(edit db: State, take request: Request, current: Summary, day: Day, note: Str) {
  proved require db.requests.row(current.id) == request and request.closing is none

  claim db.requests.differs_only_at((old db).requests, current.id)
  claim db.requests.row(current.id) is some(saved)
    and is_rebooked(old request, saved, current.facts, day, note)
    and saved.history.size == (old request).history.size + 1
    and if (old request).booking is some(earlier) and earlier.day != day {
      saved.history[(old request).history.size].text == "Moved to {days.long(day)}"
    }

  verb = match request.booking {
    none => "Booked for"
    some(earlier) => if earlier.day == day { "Confirmed again for" } else { "Moved to" }
  }

  request.booking = Booking { day, basis: current.facts, note, known_pauses: db.pause_ids_on(day) }
  request.record(current.today, "{verb} {days.long(day)}", note)
  db.requests.put(current.id, request)
}

// Says that the request has gained that booking and some history, and is otherwise as it was.
pub spec fn is_rebooked(was: Request, now: Request, basis: Facts, day: Day, note: Str) -> Bool {
  now == Request { ..was, booking: now.booking, history: now.history }
    and was.history.size <= now.history.size
    and now.history[..was.history.size] == was.history[..]
    and now.booking is some(it)
    and it.day == day
    and it.basis == basis
    and it.note == note
}

fn refusal(problem: DayProblem, request: Summary) -> CallError {
  match problem {
    :passed => calls.invalid("That day has passed.", field: "date")
    :held =>
      calls.invalid("A dig holds this repair until {days.long(request.earliest())}.", field: "date")
    :too_far_off => calls.invalid("Check the year. That's over two years away.", field: "date")
    :unexplained =>
      calls.invalid("That's after the deadline, so tell the resident why.", field: "note")
    :hazard_unexplained => calls.invalid(
      "That's over a week away for a hazard, so tell the resident why.",
      field: "note",
    )
  }
}

fn crews_refusal(db: State, obstacle: Obstacle, surface: Surface, day: Day) -> CallError {
  next = days.long(free_days.first_weekday(db, surface, day))
  calls.invalid(
    "{days.short(day)} is {obstacle.name} for {surface.name}s. The next free weekday is {next}.",
    field: "date",
  )
}

export mutation cancel(user: User, now: Now, edit db: State, seen: Seen<Summary>, note: Reason) {
  today = db.policy.today(now)
  var request = actions.begin(db, user, seen, :cancel_booking, today)
  booking = request.booking.take() else panic("`begin` has checked that it's booked")
  request.record(today, "Booking for {days.long(booking.day)} canceled", note)
  db.requests.put(seen.value.id, request)
}
