// Booking a repair.
import calls { CallError, Seen }
import time
import server/backend { Now, User }
import ../share/bookings { Booking, DayProblem }
import ../share/days { Day }
import ../share/places { Surface }
import ../share/progress { Summary }
import ./actions
import ./free_days { Obstacle }
import ./records { Note, Reason, Request }
import ./state { State }

// Makes a booking, moves one, or confirms one again.
export mutation book(
  user: User,
  now: Now,
  edit db: State,
  seen: Seen<Summary>,
  date: time.Date,
  note: Note,
) {
  // What's booked rests on exactly the digs that the coordinator's screen had.
  claim if succeeds {
    db.requests.row(seen.value.id)?.booking?.basis == seen.value.facts
  }

  // A booking that has just been confirmed is firm, and is for the day that was asked for.
  claim if succeeds {
    db.requests.row(seen.value.id) is some(saved)
      and saved.booking?.day == date.day_number()
      and db.summary(seen.value.id, saved, seen.value.today).stage() is :booked
  }

  // A hazard that waits over a week is saved with a note, which was written for such a wait.
  claim if succeeds
      and seen.value.facts.is_hazardous
      and date.day_number() > db.policy.today(now) + 7 {
    not note.is_blank()
      and db.requests.row(seen.value.id)?.booking?.note == note
      and if (old db).requests.row(seen.value.id)?.booking is some(earlier) {
        earlier.note != note or (earlier.basis.is_hazardous and earlier.day >= date.day_number())
      }
  }

  request = actions.begin(db, user, seen, :book, db.policy.today(now))
  save_booking(edit db, request, seen.value, date.day_number(), note)
}

// Checks the day and the note, and then books the request. `current` is its summary as it is now.
pub fn save_booking(edit db: State, take request: Request, current: Summary, day: Day, note: Str) {
  (facts, today) = (current.facts, current.today)
  if bookings.day_problem(facts, today, day, note) is some(problem) {
    fail refusal(problem, current)
  }

  if day > facts.deadline() and request.booking is some(it) and it.was_on_time_with(note) {
    fail refusal(:unexplained, current)
  }

  if bookings.keeps_hazard_waiting(facts, today, day)
      and request.booking is some(it)
      and it.note == note
      and not it.explains_hazard_until(day) {
    fail refusal(:hazard_unexplained, current)
  }

  if free_days.obstacle(db, current, day) is some(obstacle) {
    fail crews_refusal(db, obstacle, request.spot.surface, day)
  }

  verb = match request.booking {
    none => "Booked for"
    some(earlier) => if earlier.day == day { "Confirmed again for" } else { "Moved to" }
  }

  known_pauses = db.pauses_from(day).filter(it => it.has_day(day)).map(it => it.id)
  request.booking = Booking { day, basis: facts, note, known_pauses }
  request.record(today, "{verb} {days.long(day)}", note)
  db.requests.put(current.id, request)
}

fn refusal(problem: DayProblem, request: Summary) -> CallError {
  match problem {
    :passed => calls.invalid("That day has passed.", field: "date")
    :held =>
      calls.invalid("A dig holds this repair until {days.long(request.earliest())}.", field: "date")
    :too_far_off => calls.invalid("Check the year. That's over two years away.", field: "date")
    :unexplained =>
      calls.invalid("That's after the deadline, so tell the resident why.", field: "note")
    :hazard_unexplained => calls.invalid(
      "That's over a week away for a hazard, so tell the resident why.",
      field: "note",
    )
  }
}

fn crews_refusal(db: State, obstacle: Obstacle, surface: Surface, day: Day) -> CallError {
  next = days.long(free_days.first_weekday(db, surface, day))
  calls.invalid(
    "{days.short(day)} is {obstacle.name} for {surface.name}s. The next free weekday is {next}.",
    field: "date",
  )
}

export mutation cancel(user: User, now: Now, edit db: State, seen: Seen<Summary>, note: Reason) {
  today = db.policy.today(now)
  var request = actions.begin(db, user, seen, :cancel_booking, today)
  booking = request.booking.take() else panic("`begin` has checked that it's booked")
  request.record(today, "Booking for {days.long(booking.day)} canceled", note)
  db.requests.put(seen.value.id, request)
}
