// Booking a repair. It may have a day if none of these objects, and they're asked in this order:
// 1. `bookings.day_problem`: is the day too soon, or does it need a reason that's missing?
// 2. `Booking.carried_note_problem`: is that reason only an old note, written for another wait?
// 3. `free_days.why_no_room`: is the day paused or full?
// A trade asks the same. A plan asks more of each row first, in `planning.snag_in`.
import calls { CallError, Seen }
import time
import server/backend { Now, User }
import ../share/bookings { Booking, DayProblem }
import ../share/days { Day }
import ../share/holds { Facts }
import ../share/places { Surface }
import ../share/progress { Summary }
import ./actions
import ./free_days { NoRoom }
import ./records { Note, Reason, Request }
import ./state { State }

// Makes a booking, moves one, or confirms one again.
export mutation book(
  user: User,
  now: Now,
  edit db: State,
  seen: Seen<Summary>,
  date: time.Date,
  note: Note,
) {
  // What's booked rests on exactly the digs that the coordinator's screen had.
  claim if succeeds {
    db.requests.row(seen.value.id)?.booking?.basis == seen.value.facts
  }

  // A booking that has just been confirmed is firm, and is for the day that was asked for.
  claim if succeeds {
    db.requests.row(seen.value.id) is some(saved)
      and saved.booking?.day == date.day_number()
      and if db.summary(seen.value.id, saved, seen.value.today) returns shown {
        if shown.stage() returns stage { stage is :booked }
      }
  } by {
    if succeeds and db.requests.row(seen.value.id) is some(saved) {
      if db.summary(seen.value.id, saved, seen.value.today) returns shown {
        prove shown.facts == seen.value.facts
        prove every pause in shown.pauses { false }
        prove shown.pauses.is_empty()
      }
    }
  }

  // A hazard that waits over a week is saved with a note, which was written for such a wait.
  claim if succeeds
      and seen.value.facts.is_hazardous
      and date.day_number() > db.policy.today(now) + 7 {
    not note.is_blank()
      and db.requests.row(seen.value.id)?.booking?.note == note
      and if (old db).requests.row(seen.value.id)?.booking is some(earlier) {
        earlier.note != note or (earlier.basis.is_hazardous and earlier.day >= date.day_number())
      }
  }

  today = db.policy.today(now)
  request = actions.begin(db, user, seen, :book, today)
  prove seen.value.today == today
  save_booking(edit db, request, seen.value, date.day_number(), note)
}

// Checks the day and the note, and then books the request. `current` is its summary as it is now.
pub fn save_booking(edit db: State, take request: Request, current: Summary, day: Day, note: Str) {
  proved require db.requests.row(current.id) == request and request.closing is none
  proved require current.spot == request.spot and current.booking == request.booking
  proved require current.facts == db.facts(request)

  claim db.requests.differs_only_at((old db).requests, current.id)
  claim if succeeds {
    db.requests.row(current.id) is some(saved)
      and is_rebooked(old request, saved, current.facts, day, note)
  }

  claim if succeeds { has_no_day_problem(current, day, note) }
  claim if succeeds { carries_only_a_real_reason(current, day, note) }
  claim if succeeds { may_override_each_pause(old db, db, current, day) }
  claim takes_one_place_at_most(old db, db, current, day)

  // No limit or pause turns away a hazard or a deadline.
  claim if fails and (current.facts.is_hazardous or day == current.facts.deadline()) {
    day_or_note_is_at_fault(current, day, note)
  }

  if day_or_carried_note_problem(current, day, note) is some(problem) {
    fail refusal(problem, current)
  }

  if free_days.why_no_room(db, current, day) is some(cause) {
    fail no_room_refusal(db, cause, request.spot.surface, day)
  }

  put_booking(edit db, request, current, day, note)
}

// Returns why the request can't have that day with that note, even if the crews have room.
pub fn day_or_carried_note_problem(request: Summary, day: Day, note: Str) -> DayProblem? {
  (facts, today) = (request.facts, request.today)
  if bookings.day_problem(facts, today, day, note) is some(problem) { return problem }
  (try request.booking).carried_note_problem(facts, today, day, note)
}

// Books the request for a day that has been checked, and says so in its history.
pub fn put_booking(edit db: State, take request: Request, current: Summary, day: Day, note: Str) {
  proved require db.requests.row(current.id) == request and request.closing is none

  claim db.requests.differs_only_at((old db).requests, current.id)
  claim db.requests.row(current.id) is some(saved)
    and is_rebooked(old request, saved, current.facts, day, note)
    and saved.history.size == (old request).history.size + 1
    and if (old request).booking is some(earlier) and earlier.day != day {
      saved.history[(old request).history.size].text == "Moved to {days.long(day)}"
    }

  verb = match request.booking {
    none => "Booked for"
    some(earlier) => if earlier.day == day { "Confirmed again for" } else { "Moved to" }
  }

  request.booking = Booking { day, basis: current.facts, note, known_pauses: db.pause_ids_on(day) }
  request.record(current.today, "{verb} {days.long(day)}", note)
  db.requests.put(current.id, request)
}

fn refusal(problem: DayProblem, request: Summary) -> CallError {
  match problem {
    :passed => calls.invalid("That day has passed.", field: "date")
    :held =>
      calls.invalid("A dig holds this repair until {days.long(request.earliest())}.", field: "date")
    :too_far_off => calls.invalid("Check the year. That's over two years away.", field: "date")
    :unexplained =>
      calls.invalid("That's after the deadline, so tell the resident why.", field: "note")
    :hazard_unexplained => calls.invalid(
      "That's over a week away for a hazard, so tell the resident why.",
      field: "note",
    )
  }
}

fn no_room_refusal(db: State, cause: NoRoom, surface: Surface, day: Day) -> CallError {
  next = days.long(free_days.first_weekday(db, surface, day))
  calls.invalid(
    "{days.short(day)} is {cause.name} for {surface.name}s. The next free weekday is {next}.",
    field: "date",
  )
}

export mutation cancel(user: User, now: Now, edit db: State, seen: Seen<Summary>, note: Reason) {
  today = db.policy.today(now)
  var request = actions.begin(db, user, seen, :cancel_booking, today)
  booking = request.booking.take() else panic("`begin` has checked that it's booked")
  request.record(today, "Booking for {days.long(booking.day)} canceled", note)
  db.requests.put(seen.value.id, request)
}

// ## What the claims above say

// Says that the request has gained that booking and some history, and is otherwise as it was.
pub spec fn is_rebooked(was: Request, now: Request, basis: Facts, day: Day, note: Str) -> Bool {
  now == Request { ..was, booking: now.booking, history: now.history }
    and was.history.size <= now.history.size
    and now.history[..was.history.size] == was.history[..]
    and now.booking is some(it)
    and it.day == day
    and it.basis == basis
    and it.note == note
}

// By the claims of `day_problem`, the day isn't held, and a hazard that waits over a week has a
// note.
spec fn has_no_day_problem(request: Summary, day: Day, note: Str) -> Bool {
  bookings.day_problem(request.facts, request.today, day, note) returns _
    and bookings.day_problem(request.facts, request.today, day, note) is none
    and request.facts.deadline() returns _
}

// A note that's carried over only passes for a reason if it was written as one.
spec fn carries_only_a_real_reason(request: Summary, day: Day, note: Str) -> Bool {
  earlier = request.booking else return true
  if earlier.note != note { return true }
  hazard_waits = request.facts.is_hazardous and day > request.today + 7
  (day <= request.facts.deadline() or earlier.day > earlier.basis.deadline())
    and (not hazard_waits or (earlier.basis.is_hazardous and earlier.day >= day))
}

// Only a hazard or a deadline is booked during a pause, and a deadline's booking knows of each.
spec fn may_override_each_pause(before: State, after: State, request: Summary, day: Day) -> Bool {
  request.facts.is_hazardous or every id: Int {
    if before.is_paused_by(id, request.spot.surface, day) {
      day == request.facts.deadline()
        and after.requests.row(request.id)?.booking is some(it)
        and it.known_pauses.has(id)
    }
  }
}

// It takes none if it had that day already.
spec fn takes_one_place_at_most(before: State, after: State, request: Summary, day: Day) -> Bool {
  every surface: Surface, other: Day {
    is_new_place = (surface, other) == (request.spot.surface, day) and request.booking?.day != day
    after.places_taken(surface, other)
      <= before.places_taken(surface, other) + if is_new_place { 1 } else { 0 }
  }
}

// The day has a problem of its own, or an old note is given as the reason for a wait.
spec fn day_or_note_is_at_fault(request: Summary, day: Day, note: Str) -> Bool {
  (facts, today) = (request.facts, request.today)
  needs_reason = day > facts.deadline() or (facts.is_hazardous and day > today + 7)
  bookings.day_problem(facts, today, day, note) is not none
    or (needs_reason and request.booking?.note == note)
}
