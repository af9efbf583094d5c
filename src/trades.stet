// Letting two booked repairs trade days.
import calls { Seen }
import server/backend { Now, User }
import ../share/bookings { Booking, DayProblem }
import ../share/days { Day }
import ../share/progress { Summary }
import ./access
import ./actions
import ./digs { ListedDig }
import ./free_days
import ./records { Request }
import ./scheduling
import ./state { State }

// One half of a trade: the request as it is now, the day that it would get, and the digs there.
pub data Move { request: Summary, day: Day, digs: List<ListedDig> }
pub data Trade { own: Move, other: Move }

// Shows what a trade would do, or else says why it would be refused.
export query preview(user: User, now: Now, db: State, id: Int, other_id: Int) -> Trade {
  access.check_may(db, user, id, :trade)
  today = db.policy.today(now)
  own = db.summary(id, numbered(db, user, id), today)
  other = db.summary(other_id, numbered(db, user, other_id), today)
  (own_booking, other_booking) = tradable_bookings(db, own, other)
  Trade {
    own: move_to(db, user, own, other_booking.day),
    other: move_to(db, user, other, own_booking.day),
  }
}

fn move_to(db: State, user: User, request: Summary, day: Day) -> Move {
  listed = request.facts.digs.map(dig => digs.listed(db, user, dig.id, request.today))
  Move { request, day, digs: listed }
}

// Gives each repair the day that the other had.
export mutation trade(
  user: User,
  now: Now,
  edit db: State,
  seen: Seen<Summary>,
  other_seen: Seen<Summary>,
) {
  (today, own, other) = (db.policy.today(now), seen.value, other_seen.value)
  own_request = actions.begin(db, user, seen, :trade, today)
  other_request = numbered(db, user, other.id)
  other_seen.check_unchanged(
    db.summary(other.id, other_request, today),
    message: "Request {other.id} has just changed. Nothing was saved, so look it up again.",
  )

  (own_booking, other_booking) = tradable_bookings(db, own, other)
  scheduling.put_booking(edit db, own_request, own, other_booking.day, own_booking.note)
  scheduling.put_booking(edit db, other_request, other, own_booking.day, other_booking.note)
}

fn numbered(db: State, user: User, id: Int) -> Request {
  access.request(db, user, id) catch _ { fail calls.invalid("There's no request {id}.") }
}

// Returns their bookings as they are now, unless there's a reason not to trade them.
fn tradable_bookings(db: State, own: Summary, other: Summary) -> (Booking, Booking) {
  if own.id == other.id { fail calls.invalid("That's this request's own number.") }
  (own_booking, other_booking) = (booking_ahead(own), booking_ahead(other))
  if own.spot.surface != other.spot.surface {
    fail calls.invalid(
      "Request {other.id} is for a {other.spot.surface.name}, and this is for a {own.spot.surface.name}."
    )
  }

  if own_booking.day == other_booking.day {
    fail calls.invalid("Both are already booked for {days.long(own_booking.day)}.")
  }

  check_move(db, own, other_booking.day, own_booking.note)
  check_move(db, other, own_booking.day, other_booking.note)
  (own_booking, other_booking)
}

fn booking_ahead(request: Summary) -> Booking {
  if request.closing is not none { fail calls.invalid("Request {request.id} is closed.") }
  booking = request.booking else fail calls.invalid("Request {request.id} isn't booked.")
  if booking.day < request.today {
    fail calls.invalid("Request {request.id}'s day, {days.short(booking.day)}, has passed.")
  }

  booking
}

// This is the booking form's check, except that the other repair's place is free to take.
fn check_move(db: State, request: Summary, day: Day, note: Str) {
  surfaces = "{request.spot.surface.name}s"
  cause = if scheduling.problem_with(request, day, note) is some(problem) {
    explanation(problem, request)
  } else {
    match free_days.obstacle(db, request, day, vacated: 1) {
      some(:paused) => "That day is paused for {surfaces}."
      some(:full) => "That day is over its limit for {surfaces}."
      none => return
    }
  }

  fail calls.invalid("Request {request.id} can't move to {days.short(day)}. {cause}")
}

fn explanation(problem: DayProblem, request: Summary) -> Text {
  by_hand = "The resident needs a reason, so move it from its Schedule form."
  match problem {
    :passed => "That day has passed."
    :held => "A dig holds it until {days.long(request.earliest())}."
    :too_far_off => "That's over two years away."
    :unexplained => "That's after its deadline, {days.short(request.facts.deadline())}. {by_hand}"
    :hazard_unexplained => "That's over a week away for a hazard. {by_hand}"
  }
}
