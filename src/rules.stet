// The tests that `State.rules` makes of every change, whichever mutation it comes from.
import ../share/bookings { Booking }
import ./records { Request }
import ./state { State }

// ## Who made the change

pub fn only_own_name(before: State, after: State, user_id: Str) -> Bool {
  after.names.all_changes(before.names, (id, _, _) => id == user_id)
}

pub fn only_own_reports(before: State, after: State, user_id: Str) -> Bool {
  after.reports.all_changes(before.reports, (key, _, _) => key.1 == user_id)
    and after.requests.all_changes(before.requests, (id, _, _) => after.reports.has((id, user_id)))
}

pub fn touches_only_twins(before: State, after: State) -> Bool {
  after.requests.all_changes(before.requests, (id, _, _) => is_twin(before, id))
    and after.reports.all_changes(before.reports, (key, _, _) => is_twin(before, key.0))
}

fn is_twin(db: State, id: Int) -> Bool {
  db.requests.get(id) is some(request)
    and request.closing is none
    and db.requests.count_by(it => it.open_spot, request.spot.key()) > 1
}

pub fn leaves_digs_alone(before: State, after: State) -> Bool {
  after.digs.all_changes(before.digs, (_, _, _) => false)
    and after.dig_notes.all_changes(before.dig_notes, (_, _, _) => false)
}

pub fn leaves_pauses_alone(before: State, after: State) -> Bool {
  after.pauses.all_changes(before.pauses, (_, _, _) => false)
}

pub fn decides_nothing(before: State, after: State) -> Bool {
  each_edit(before, after, (was, now) => {
    is_closed = now.closing != was.closing and now.closing is not none
    is_withdrawn = now.closing?.outcome == :withdrawn and not now.is_hazardous
    (not is_closed or is_withdrawn) and (now.is_hazardous or not was.is_hazardous)
  })
}

pub fn keeps_addresses(before: State, after: State) -> Bool {
  each_edit(before, after, (was, now) => now.spot == was.spot)
}

// ## Bookings

// A withdrawal closes the request, and its booking goes with it.
pub fn books_nothing(before: State, after: State) -> Bool {
  after.requests.all_changes(before.requests, (_, was, now) => {
    now?.booking == was?.booking or (now?.booking is none and now?.closing is not none)
  })
}

pub fn bookings_are_current(before: State, after: State) -> Bool {
  each_new_booking(before, after, (request, booking, _) => booking.basis == after.facts(request))
}

pub fn booked_days_are_sensible(before: State, after: State) -> Bool {
  each_new_booking(before, after, (_, booking, _) => {
    Booking { day, basis, note, known_pauses: _ } = booking
    is_held = basis.hold() is some(hold) and day < hold.until
    not is_held and (day <= basis.deadline() or not note.is_blank())
  })
}

// What was written for a day within the deadline doesn't say why the deadline is missed.
pub fn lateness_has_its_own_note(before: State, after: State) -> Bool {
  each_new_booking(before, after, (_, booking, replaced) => {
    earlier = replaced else return true
    has_become_late =
      earlier.day <= earlier.basis.deadline() and booking.day > booking.basis.deadline()
    not has_become_late or booking.note != earlier.note
  })
}

// A note only explains a hazard's wait if it was written for a hazard that waits at least as long.
pub fn hazards_wait_for_a_reason(before: State, after: State, now: Moment) -> Bool {
  each_new_booking(before, after, (request, booking, replaced) => {
    if not request.is_hazardous or booking.day <= after.policy.today(now) + 7 { return true }
    if booking.note.is_blank() { return false }
    earlier = replaced else return true
    booking.note != earlier.note or (earlier.basis.is_hazardous and earlier.day >= booking.day)
  })
}

// One that's confirmed for the day that it already has keeps its place.
pub fn bookings_fit_their_days(before: State, after: State) -> Bool {
  each_new_booking(before, after, (request, booking, replaced) => {
    limit = after.policy.limits.for_surface(request.spot.surface) else return true
    request.is_hazardous
      or booking.day == booking.basis.deadline()
      or booking.day == replaced?.day
      or after.booked_count(request.spot.surface, booking.day) <= limit
  })
}

pub fn bookings_avoid_pauses(before: State, after: State) -> Bool {
  each_new_booking(before, after, (request, booking, _) => {
    request.is_hazardous
      or booking.day == booking.basis.deadline()
      or after.pauses_on(request.spot.surface, booking.day).is_empty()
  })
}

// Tests each booking that the change has made or altered, with any that it replaces. One that a
// merge has carried over isn't new, and `Booking.doubt` says whether it still stands.
fn each_new_booking(
  before: State,
  after: State,
  rule: fn(Request, Booking, Booking?) -> Bool,
) -> Bool {
  after.requests.all_changes(before.requests, (_, old_row, new_row) => {
    request = new_row else return true
    booking = request.booking else return true
    old_row?.booking == request.booking
      or rule(request, booking, old_row?.booking)
      or has_just_absorbed(before, after, request, it => it.booking == request.booking)
  })
}

// ## The record

pub fn history_only_grows(before: State, after: State) -> Bool {
  each_edit(before, after, (was, now) => {
    was.history.size <= now.history.size and now.history[..was.history.size] == was.history[..]
  })
}

pub fn clock_runs_on(before: State, after: State) -> Bool {
  each_edit(before, after, (was, now) => {
    now.reported_on <= was.reported_on and now.max_wait <= was.max_wait
  })
}

// A mark that comes with a merge stays under the duplicate's id.
pub fn hazard_marks_are_named(before: State, after: State) -> Bool {
  after.hazard_marks.all_old_rows(before.hazard_marks, _ => false)
    and after.requests.all_changes(before.requests, (id, was, new_row) => {
      now = new_row else return true
      if not now.is_hazardous or was?.is_hazardous == true { return true }
      after.hazard_marks.count_under(id) > before.hazard_marks.count_under(id)
        or has_just_absorbed(before, after, now, it => it.is_hazardous)
    })
}

// ## Merges

// A request can be open with another for its patch only if it was open for that patch already.
pub fn makes_no_twin(before: State, after: State) -> Bool {
  after.requests.all_changes(before.requests, (_, old_row, new_row) => {
    now = new_row else return true
    if now.closing is not none { return true }
    (old_row is some(was) and was.closing is none and was.spot == now.spot)
      or after.requests.count_by(it => it.open_spot, now.spot.key()) == 1
  })
}

// A duplicate's reporters now go by the other's clock, which `clock_runs_on` doesn't compare with
// their own.
pub fn merges_lose_no_time(before: State, after: State) -> Bool {
  each_merge(before, after, (duplicate, _, kept) => {
    kept.reported_on <= duplicate.reported_on
      and kept.max_wait <= duplicate.max_wait
      and (kept.is_hazardous or not duplicate.is_hazardous)
  })
}

// The booking is kept whole, so it still rests on just the digs that its coordinator was shown.
pub fn merges_keep_a_booking(before: State, after: State) -> Bool {
  each_merge(before, after, (duplicate, kept_id, kept) => {
    already_there = before.requests.get(kept_id)?.booking
    if kept.booking is none { return duplicate.booking is none and already_there is none }
    kept.booking == duplicate.booking or kept.booking == already_there
  })
}

// Its reporters have gone, so nobody would hear of anything more that happened to it.
pub fn merged_requests_are_final(before: State, after: State) -> Bool {
  each_edit(before, after, (was, _) => was.closing?.outcome != :merged)
}

// A request that's closed as it moves to the spot of an open one has been merged into that one.
// This tests it as it was, with the other's id and the other as it is now.
fn each_merge(before: State, after: State, rule: fn(Request, Int, Request) -> Bool) -> Bool {
  each_edit(before, after, (was, now) => {
    if now.spot == was.spot or now.closing is none { return true }
    kept_id = before.open_request_at(now.spot) else after.open_request_at(now.spot) else return true
    after.requests.get(kept_id) is some(kept) and rule(was, kept_id, kept)
  })
}

// Whether the change has merged a request into `kept`, and that one passes the test as it was.
fn has_just_absorbed(
  before: State,
  after: State,
  kept: Request,
  test: fn(Request) -> Bool,
) -> Bool {
  id = kept.duplicates.last() else return false
  (some(was), some(now)) = (before.requests.get(id), after.requests.get(id)) else return false
  was.closing is none and now.closing?.outcome == :merged and test(was)
}

// Tests each request that the change has edited, as it was and as it is now. A deletion fails.
fn each_edit(before: State, after: State, rule: fn(Request, Request) -> Bool) -> Bool {
  after.requests.all_changes(before.requests, (_, old_row, new_row) => {
    was = old_row else return true
    new_row is some(now) and rule(was, now)
  })
}
