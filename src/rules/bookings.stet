// Which days a repair may be booked for, and with what note.
part of rules

pub fn check_bookings(before: State, after: State, edit tx: Tx) {
  is_current = bookings_are_current(before, after)
  kept_basis = tx.keeps_rule("a booking allows for every dig at its address", is_current)
  proved require kept_basis

  is_sensible = booked_days_are_sensible(before, after)
  kept_days = tx.keeps_rule("a booking isn't early, or late with no reason", is_sensible)
  proved require kept_days

  is_explained = lateness_has_its_own_note(before, after)
  kept_reason = tx.keeps_rule("a booking that becomes late gets a new note", is_explained)
  proved require kept_reason

  is_prompt = hazards_wait_for_a_reason(before, after, tx.now)
  kept_hazards = tx.keeps_rule("a hazard waits over a week only for a reason", is_prompt)
  proved require kept_hazards

  has_room = bookings_fit_their_days(before, after)
  kept_room = tx.keeps_rule("no repair is booked onto a full day", has_room)
  proved require kept_room

  is_unpaused = bookings_avoid_pauses(before, after)
  kept_paused_days = tx.keeps_rule("no repair is booked onto a paused day", is_unpaused)
  proved require kept_paused_days
}

fn bookings_are_current(before: State, after: State) -> Bool {
  each_new_booking(before, after, (request, booking, _) => booking.basis == after.facts(request))
}

fn booked_days_are_sensible(before: State, after: State) -> Bool {
  each_new_booking(before, after, (_, booking, _) => {
    Booking { day, basis, note, known_pauses: _ } = booking
    is_held = basis.hold() is some(hold) and day < hold.until
    not is_held and (day <= basis.deadline() or not note.is_blank())
  })
}

// What was written for a day within the deadline doesn't say why the deadline is missed.
fn lateness_has_its_own_note(before: State, after: State) -> Bool {
  each_new_booking(before, after, (_, booking, replaced) => {
    earlier = replaced else return true
    has_become_late =
      earlier.day <= earlier.basis.deadline() and booking.day > booking.basis.deadline()
    not has_become_late or booking.note != earlier.note
  })
}

// A note only explains a hazard's wait if it was written for a hazard that waits at least as long.
fn hazards_wait_for_a_reason(before: State, after: State, now: Moment) -> Bool {
  each_new_booking(before, after, (request, booking, replaced) => {
    if not request.is_hazardous or booking.day <= after.policy.today(now) + 7 { return true }
    if booking.note.is_blank() { return false }
    earlier = replaced else return true
    booking.note != earlier.note or (earlier.basis.is_hazardous and earlier.day >= booking.day)
  })
}

// One that's confirmed for the day that it already has keeps its place.
fn bookings_fit_their_days(before: State, after: State) -> Bool {
  each_new_booking(before, after, (request, booking, replaced) => {
    limit = after.policy.limits.for_surface(request.spot.surface) else return true
    request.is_hazardous
      or booking.day == booking.basis.deadline()
      or booking.day == replaced?.day
      or after.booked_count(request.spot.surface, booking.day) <= limit
  })
}

fn bookings_avoid_pauses(before: State, after: State) -> Bool {
  each_new_booking(before, after, (request, booking, _) => {
    request.is_hazardous
      or booking.day == booking.basis.deadline()
      or after.pauses_on(request.spot.surface, booking.day).is_empty()
  })
}

// Tests each booking that the change has made or altered, with any that it replaces. One that a
// merge has carried over isn't new, and `Booking.doubt` says whether it still stands.
fn each_new_booking(
  before: State,
  after: State,
  rule: fn(Request, Booking, Booking?) -> Bool,
) -> Bool {
  after.requests.all_changes(before.requests, (_, old_row, new_row) => {
    request = new_row else return true
    booking = request.booking else return true
    old_row?.booking == request.booking
      or rule(request, booking, old_row?.booking)
      or has_just_absorbed(before, after, request, it => it.booking == request.booking)
  })
}
