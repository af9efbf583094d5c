// Letting two booked repairs trade days.
import calls { CallError, Seen }
import server/backend { Now, User }
import ../share/bookings { Booking, DayProblem }
import ../share/days { Day }
import ../share/places { Surface }
import ../share/progress { Summary }
import ./access
import ./actions
import ./digs { ListedDig }
import ./free_days
import ./records { Request }
import ./roles { Role }
import ./scheduling
import ./state { State }

// One half of a trade: the request as it is now, the day that it would get, and the digs there.
pub data Move { request: Summary, day: Day, digs: List<ListedDig> }
pub data Trade { own: Move, other: Move }

// Shows what a trade would do, or else says why it would be refused.
export query preview(user: User, now: Now, db: State, id: Int, other_id: Int) -> Trade {
  claim if succeeds { user.role >= Role.coordinator.rank() }

  access.check_may(db, user, id, :trade)
  today = db.policy.today(now)
  own = db.summary(id, numbered(db, user, id), today)
  other = db.summary(other_id, numbered(db, user, other_id), today)
  (own_booking, other_booking) = tradable_bookings(db, own, other)
  Trade {
    own: move_to(db, user, own, other_booking.day),
    other: move_to(db, user, other, own_booking.day),
  }
}

fn move_to(db: State, user: User, request: Summary, day: Day) -> Move {
  listed = request.facts.digs.map(dig => digs.listed(db, user, dig.id, request.today))
  Move { request, day, digs: listed }
}

// Gives each repair the day that the other had.
export mutation trade(
  user: User,
  now: Now,
  edit db: State,
  seen: Seen<Summary>,
  other_seen: Seen<Summary>,
) {
  // It moves both repairs or neither.
  claim if succeeds {
    has_day_of(old db, db, seen.value, other_seen.value)
      and has_day_of(old db, db, other_seen.value, seen.value)
  } else {
    every id: Int { db.requests.row(id) == (old db).requests.row(id) }
  }

  // It changes no other request, and no day's count.
  claim every id: Int {
    id == seen.value.id
      or id == other_seen.value.id
      or db.requests.row(id) == (old db).requests.row(id)
  }

  claim has_same_counts(old db, db)

  // Both rest on the current digs, which are those that the coordinator's screen had.
  claim if succeeds {
    every shown in [seen.value, other_seen.value] {
      (old db).requests.row(shown.id) is some(was) and shown.facts == (old db).facts(was)
    }
  }

  // Each half follows the rules for any move.
  claim if succeeds {
    seen.value.today == db.policy.today(now)
      and other_seen.value.today == seen.value.today
      and may_take_day(old db, seen.value, other_seen.value)
      and may_take_day(old db, other_seen.value, seen.value)
  }

  // Neither is left on a day that's over its limit, unless it's a hazard or that's its deadline.
  claim if succeeds {
    fits_its_day(db, seen.value.id) and fits_its_day(db, other_seen.value.id)
  }

  // Nor is either left on a paused day, with the same exceptions.
  claim if succeeds {
    avoids_pauses(db, seen.value.id) and avoids_pauses(db, other_seen.value.id)
  }

  // Nobody is given a day that has gone.
  claim if succeeds {
    every id in [seen.value.id, other_seen.value.id] {
      db.requests.row(id)?.booking is some(it) and it.day >= db.policy.today(now)
    }
  }

  (today, own, other) = (db.policy.today(now), seen.value, other_seen.value)
  own_request = actions.begin(db, user, seen, :trade, today)
  other_request = numbered(db, user, other.id)
  other_seen.check_unchanged(
    db.summary(other.id, other_request, today),
    message: "Request {other.id} has just changed. Nothing was saved, so look it up again.",
  )

  (own_booking, other_booking) = tradable_bookings(db, own, other)
  scheduling.put_booking(edit db, own_request, own, other_booking.day, own_booking.note)
  spec halfway = db
  scheduling.put_booking(edit db, other_request, other, own_booking.day, other_booking.note)
  proof counts_stay(old db, halfway, db, own, other)
}

// Says that an open request has left the booking that was shown, for the day that another of its
// surface had. It has the same note and one more line of history, and is otherwise as it was.
spec fn has_day_of(before: State, after: State, shown: Summary, other: Summary) -> Bool {
  (some(was), some(now)) =
    (before.requests.row(shown.id), after.requests.row(shown.id)) else return false
  (some(left), some(taken)) = (was.booking, other.booking) else return false
  was.closing is none
    and left == shown.booking
    and was.spot.surface == other.spot.surface
    and was.spot == shown.spot
    and was.is_hazardous == shown.facts.is_hazardous
    and left.day != taken.day
    and scheduling.is_rebooked(was, now, shown.facts, taken.day, left.note)
    and now.history.size == was.history.size + 1
    and now.history[was.history.size].text == "Moved to {days.long(taken.day)}"
}

spec fn fits_its_day(db: State, id: Int) -> Bool {
  request = db.requests.row(id) else return false
  booking = request.booking else return false
  limit = db.policy.limits.for_surface(request.spot.surface) else return true
  request.is_hazardous
    or booking.day == booking.basis.deadline()
    or db.places_taken(request.spot.surface, booking.day) <= limit
}

spec fn avoids_pauses(db: State, id: Int) -> Bool {
  request = db.requests.row(id) else return false
  booking = request.booking else return false
  request.is_hazardous or booking.day == booking.basis.deadline() or every pause_id: Int {
    not db.is_paused_by(pause_id, request.spot.surface, booking.day)
  }
}

spec fn has_same_counts(before: State, after: State) -> Bool {
  every surface: Surface, day: Day {
    if before.booked_count(surface, day) returns was {
      after.places_taken(surface, day) <= was
        and if after.booked_count(surface, day) returns now { now == was }
    }
  }
}

// Each repair takes the place that the other leaves.
proof fn counts_stay(before: State, halfway: State, after: State, own: Summary, other: Summary) {
  require halfway.requests.differs_only_at(before.requests, own.id)
  require after.requests.differs_only_at(halfway.requests, other.id)
  require has_day_of(before, after, own, other) and has_day_of(before, after, other, own)

  claim has_same_counts(before, after)
}

fn numbered(db: State, user: User, id: Int) -> Request {
  access.request(db, user, id) catch CallError(_) { fail calls.invalid("There's no request {id}.") }
}

// Returns their bookings as they are now, unless there's a reason not to trade them.
fn tradable_bookings(db: State, own: Summary, other: Summary) -> (Booking, Booking) {
  claim if succeeds {
    own.id != other.id
      and own.spot.surface == other.spot.surface
      and own.closing is none
      and other.closing is none
      and own.booking == result.0
      and other.booking == result.1
      and result.0.day != result.1.day
      and may_take_day(db, own, other)
      and may_take_day(db, other, own)
  }

  if own.id == other.id { fail calls.invalid("That's this request's own number.") }
  (own_booking, other_booking) = (booking_ahead(own), booking_ahead(other))
  if own.spot.surface != other.spot.surface {
    fail calls.invalid(
      "Request {other.id} is for a {other.spot.surface.name}, and this is for a {own.spot.surface.name}."
    )
  }

  if own_booking.day == other_booking.day {
    fail calls.invalid("Both are already booked for {days.long(own_booking.day)}.")
  }

  check_move(db, own, own_booking, other_booking.day)
  check_move(db, other, other_booking, own_booking.day)
  (own_booking, other_booking)
}

fn booking_ahead(request: Summary) -> Booking {
  if request.closing is not none { fail calls.invalid("Request {request.id} is closed.") }
  booking = request.booking else fail calls.invalid("Request {request.id} isn't booked.")
  if booking.day < request.today {
    fail calls.invalid("Request {request.id}'s day, {days.short(booking.day)}, has passed.")
  }

  booking
}

// This is the booking form's check, except that the other repair's place is free to take.
fn check_move(db: State, request: Summary, booking: Booking, day: Day) {
  proved require request.booking == booking and booking.day != day
  claim if succeeds { may_move(db, request, booking, day) }

  surfaces = "{request.spot.surface.name}s"
  problem = scheduling.day_or_carried_note_problem(request, day, booking.note)
  cause = if problem is some(it) {
    explanation(it, request)
  } else {
    match free_days.why_no_room(db, request, day, places_freed: 1) {
      some(:paused) => "That day is paused for {surfaces}."
      some(:full) => "That day is over its limit for {surfaces}."
      none => return
    }
  }

  fail calls.invalid("Request {request.id} can't move to {days.short(day)}. {cause}")
}

spec fn may_take_day(db: State, request: Summary, leaver: Summary) -> Bool {
  request.booking is some(it)
    and leaver.booking is some(left)
    and may_move(db, request, it, left.day)
}

// What `State.rules` needs to know of a booking that moves to `day` with its note.
spec fn may_move(db: State, request: Summary, booking: Booking, day: Day) -> Bool {
  (facts, surface) = (request.facts, request.spot.surface)
  has_note = not booking.note.is_blank()
  is_exempt = facts.is_hazardous or day == facts.deadline()
  day >= request.today
    and not (facts.hold() is some(hold) and day < hold.until)
    and (day <= facts.deadline() or (has_note and booking.day > booking.basis.deadline()))
    and if facts.is_hazardous and day > request.today + 7 {
      has_note and booking.basis.is_hazardous and booking.day >= day
    }
    and (is_exempt or every id: Int { not db.is_paused_by(id, surface, day) })
    and (is_exempt
      or if db.policy.limits.for_surface(surface) is some(limit) {
        db.booked_count(surface, day) returns _ and db.booked_count(surface, day) <= limit
      })
}

fn explanation(problem: DayProblem, request: Summary) -> Text {
  by_hand = "The resident needs a reason, so move it from its Schedule form."
  match problem {
    :passed => "That day has passed."
    :held => "A dig holds it until {days.long(request.earliest())}."
    :too_far_off => "That's over two years away."
    :unexplained => "That's after its deadline, {days.short(request.facts.deadline())}. {by_hand}"
    :hazard_unexplained => "That's over a week away for a hazard. {by_hand}"
  }
}
