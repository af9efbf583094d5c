// These tests break each rule on purpose. The mutations never do, so nothing else would notice if a
// rule were weakened or removed.
import server/private_rows { Private }
import ../share/days { Day }
import ../share/limits
import ../share/places { Spot, Stretch, Surface }
import ./helpers { on, on_elm }
import ./merges
import ./records { Dig, Event, HazardMark, Report, SavedPause }
import ./roles { Role }
import ./state { empty_state }

fn report_by(name: Str) -> Private<Report> {
  Private(name, Report { name, made_on: 4, description: "", phone: "" })
}

fn mark_by(name: Str) -> Private<HazardMark> {
  Private(access.the_utility, HazardMark { name, day: 4 })
}

fn valve_dig() -> Dig {
  stretch = Stretch { street: "Elm St", first_house: 10, last_house: 20, side: :both }
  Dig { stretch, work: :valve, start: 6, end: 8, crew: "Crew A", changed_by: "dan" }
}

fn pause_on(day: Day, surface: Surface = :sidewalk) -> SavedPause {
  SavedPause { first: day, last: day, surfaces: [surface], reason: "Frost" }
}

// Ann has reported request 1. A dig holds it until day 30, and its deadline is day 64.
// She has also reported request 2, which is a hazard, and request 3, which is booked.
// Request 9 was merged away.
fn sample_state() -> State {
  var db = empty_state()
  history: List<Event> = [Event { day: 4, text: "Reported" }]
  db.requests.insert(1, Request { spot: on_elm(14), reported_on: 4, max_wait: 60, history })
  db.requests.insert(2, Request {
    spot: on_elm(16),
    reported_on: 4,
    max_wait: 60,
    is_hazardous: true,
  })

  db.hazard_marks.insert((2, 0), mark_by("ann"))
  var booked = Request { spot: on_elm(50), reported_on: 4, max_wait: 60 }
  booked.booking = Booking { day: 7, basis: db.facts(booked), note: "From 7 am" }
  db.requests.insert(3, booked)
  for id in [1, 2, 3] { db.reports.insert((id, "ann"), report_by("ann")) }
  var merged = Request { spot: on_elm(70), reported_on: 4, max_wait: 60 }
  merged.close(4, :merged, "")
  db.requests.insert(9, merged)
  db.digs.insert(1, valve_dig())
  db
}

fn is_allowed(
  user_id: Str,
  role: Role,
  before: State = sample_state(),
  make_edit: fn(edit State),
) -> Bool {
  var after = copy before, tx = saved_state.fake_tx(user_id, Moment.epoch(), role.rank())
  make_edit(edit after)
  saved_state.run_rules(before, after, edit tx)
  tx.broken_rule is none
}

fn may_edit(user_id: Str, role: Role, id: Int = 1, make_edit: fn(edit Request)) -> Bool {
  is_allowed(user_id, role, db => {
    _ = db.requests.update(id, request => make_edit(edit request))
  })
}

fn may_book(role: Role, day: Day, note: Str = "", knows_of_dig: Bool = true) -> Bool {
  may_edit("ann", role, request => {
    var basis = sample_state().facts(request)
    if not knows_of_dig { basis.digs.clear() }
    request.booking = Booking { day, basis, note }
  })
}

// ## Permissions

test "only a coordinator can set someone else's name" {
  expect is_allowed("ann", :resident, db => db.names.put("ann", "Ann"))
  expect not is_allowed("bo", :crew, db => db.names.put("ann", "Ann"))
  expect is_allowed("bo", :coordinator, db => db.names.put("ann", "Ann"))
}

test "no resident changes a dig" {
  expect is_allowed("dan", :crew, db => db.digs.put(2, valve_dig()))
  expect not is_allowed("ann", :resident, db => db.digs.remove(1))
  expect not is_allowed("ann", :resident, db => db.dig_notes.put(1, Private("ann", "Hello")))
}

test "only a coordinator sets the waits" {
  expect is_allowed("cora", :coordinator, db => { db.policy.max_wait = 30 })
  expect not is_allowed("bo", :crew, db => { db.policy.max_wait = 30 })
}

test "only a coordinator sets the daily limits" {
  expect is_allowed("cora", :coordinator, db => { db.policy.limits.lawn = 3 })
  expect not is_allowed("bo", :crew, db => { db.policy.limits.lawn = 3 })
}

test "only a coordinator adds or removes a pause" {
  expect is_allowed("cora", :coordinator, db => db.pauses.put(1, pause_on(9)))
  expect not is_allowed("bo", :crew, db => db.pauses.put(1, pause_on(9)))
}

test "only a coordinator reports for someone else" {
  expect is_allowed("bo", :resident, db => db.reports.put((1, "bo"), report_by("bo")))
  expect is_allowed("cora", :coordinator, db => db.reports.put((1, "bo"), report_by("bo")))
  expect not is_allowed("bo", :crew, db => db.reports.remove((1, "ann")))
}

test "only a coordinator or a reporter changes a request" {
  expect may_edit("ann", :resident, request => request.record(5, "Noted"))
  expect may_edit("cora", :coordinator, request => request.record(5, "Noted"))
  expect not may_edit("bo", :crew, request => request.record(5, "Noted"))
}

test "only a coordinator closes work or clears a hazard" {
  expect may_edit("ann", :resident, request => request.close(5, :withdrawn, ""))
  expect may_edit("cora", :coordinator, request => request.close(5, :restored, ""))
  expect not may_edit("ann", :crew, request => request.close(5, :restored, ""))
  expect not may_edit("ann", :crew, id: 2, request => { request.is_hazardous = false })
  expect not may_edit("ann", :resident, id: 2, request => request.close(5, :withdrawn, ""))
}

test "only a coordinator corrects an address" {
  expect may_edit("cora", :coordinator, request => { request.spot = on_elm(99) })
  expect not may_edit("ann", :crew, request => { request.spot = on_elm(99) })
}

test "only a coordinator books a repair" {
  expect may_book(:coordinator, 30) and not may_book(:crew, 30)
}

test "only a coordinator cancels a booking, unless the request is withdrawn" {
  expect may_edit("cora", :coordinator, id: 3, request => { request.booking = none })
  expect not may_edit("ann", :crew, id: 3, request => { request.booking = none })
  expect may_edit("ann", :resident, id: 3, request => request.close(5, :withdrawn, ""))
}

test "with no twins to merge, a change that nobody makes has no say over a request" {
  expect not may_edit("", :resident, request => request.record(5, "Noted"))
  expect not is_allowed("", :resident, db => db.reports.remove((1, "ann")))
}

// Request 4 is the twin of request 1. Request 5 is for the same patch, but is closed.
fn may_nobody(make_edit: fn(edit State)) -> Bool {
  var db = sample_state()
  var twin = Request { spot: on("Elm St", 14), reported_on: 4, max_wait: 60 }
  db.requests.insert(4, twin)
  db.reports.insert((4, "bo"), report_by("bo"))
  twin.close(4, :declined, "Not ours")
  db.requests.insert(5, twin)
  is_allowed("", :resident, before: db, make_edit)
}

fn merge_twins(edit db: State) {
  merges.correct_address(edit db, 4, db.requests.get(4) else panic("no row"), on_elm(14), 5)
}

test "a change that nobody makes may merge twins, and still has no say over any other request" {
  expect may_nobody(db => merge_twins(edit db))
  (also_merges, trespass) = (each(false, true), each(0..8))
  expect not may_nobody(db => {
    if also_merges { merge_twins(edit db) }
    match trespass {
      0 => _ = db.requests.update(3, request => request.record(5, "Noted"))
      1 => _ = db.requests.update(3, request => request.close(5, :declined, "Not ours"))
      2 => _ = db.requests.update(3, request => { request.spot = on_elm(99) })
      3 => _ = db.requests.update(3, request => { request.booking = none })
      4 => _ = db.requests.update(2, request => { request.is_hazardous = false })
      5 => _ = db.requests.update(5, request => request.record(5, "Noted"))
      6 => db.requests.insert(6, Request { spot: on_elm(99), reported_on: 4, max_wait: 60 })
      else => db.reports.remove((3, "ann"))
    }
  })
}

// ## Records

test "nobody gives a patch a second open request" {
  twin = Request { spot: Spot { ..on_elm(14), street: "Elm St" }, reported_on: 4, max_wait: 60 }
  expect not is_allowed("cora", :coordinator, db => db.requests.insert(4, twin))
  expect not may_edit("cora", :coordinator, id: 3, request => { request.spot = twin.spot })
  expect may_edit("cora", :coordinator, request => { request.spot = twin.spot })
}

test "a request is never deleted" {
  expect not is_allowed("cora", :admin, db => db.requests.remove(1))
}

test "a request's history is never rewritten" {
  expect not may_edit("cora", :admin, request => request.history.clear())
  expect not may_edit("cora", :admin, request => { request.history[0].day = 5 })
}

test "nothing restarts a request's clock" {
  expect may_edit("cora", :admin, request => { request.reported_on = 3 })
  expect not may_edit("cora", :admin, request => { request.reported_on = 5 })
  expect not may_edit("cora", :admin, request => { request.max_wait = 61 })
}

test "who set a hazard mark is saved, for good" {
  expect not may_edit("ann", :resident, request => request.become_hazard(5))
  expect is_allowed("ann", :resident, db => {
    _ = db.requests.update(1, request => request.become_hazard(5))
    db.hazard_marks.insert((1, 0), mark_by("ann"))
  })

  expect not is_allowed("cora", :admin, db => db.hazard_marks.remove((2, 0)))
  expect not is_allowed("cora", :admin, db => db.hazard_marks.put((2, 0), mark_by("bo")))
}

// ## Merges

// Merges the hazard, request 2, into a new request that's as strict until `make_edit` changes it.
fn may_merge(make_edit: fn(edit Request)) -> Bool {
  is_allowed("cora", :admin, db => {
    var kept = Request { spot: on_elm(18), reported_on: 4, max_wait: 60, is_hazardous: true }
    make_edit(edit kept)
    kept.duplicates.push(2)
    db.requests.insert(4, kept)
    _ = db.requests.update(2, duplicate => {
      duplicate.spot = on_elm(18)
      duplicate.close(5, :merged, "")
    })
  })
}

test "a merge keeps the stricter clock and any hazard" {
  expect may_merge(_ => {}) and may_merge(kept => { kept.max_wait = 59 })
  expect not may_merge(kept => { kept.max_wait = 61 })
  expect not may_merge(kept => { kept.reported_on = 5 })
  expect not may_merge(kept => { kept.is_hazardous = false })
}

// Merges request 3, which is booked, into request 1, and leaves that with `booking`.
fn may_merge_with(booking: Booking?) -> Bool {
  is_allowed("cora", :admin, db => {
    _ = db.requests.update(1, kept => {
      kept.booking = booking
      kept.duplicates.push(3)
    })

    _ = db.requests.update(3, duplicate => {
      duplicate.spot = on_elm(14)
      duplicate.close(5, :merged, "")
    })
  })
}

test "a merge keeps one of its bookings as it was" {
  db = sample_state()
  (some(kept), some(duplicate)) = (db.requests.get(1), db.requests.get(3)) else panic("no rows")
  expect not may_merge_with(none)
  expect not may_merge_with(Booking { day: 30, basis: db.facts(kept), note: "From 7 am" })
  expect may_merge_with(duplicate.booking)
}

test "only a merge can carry a booking over to another request" {
  expect not may_edit("cora", :admin, request => {
    request.booking = sample_state().requests.get(3)?.booking
    request.duplicates.push(3)
  })
}

test "a request that was merged away never changes" {
  expect not may_edit("cora", :admin, id: 9, request => { request.closing = none })
}

// ## Bookings

test "a booking allows for every dig at its address" {
  expect not may_book(:coordinator, 30, knows_of_dig: false)
}

test "a booking isn't early, or late with no reason" {
  expect not may_book(:coordinator, each(29, 65))
  expect may_book(:coordinator, 64) and may_book(:coordinator, 65, note: "Frost")
}

fn may_move(day: Day, note: Str) -> Bool {
  may_edit("cora", :coordinator, id: 3, request => {
    request.booking = Booking { day, basis: sample_state().facts(request), note }
  })
}

test "a booking that becomes late gets a new note" {
  expect may_move(64, "From 7 am") and may_move(65, "Frost")
  expect not may_move(65, "From 7 am")
}

// The rules run on day 0.
fn may_book_hazard(id: Int, day: Day, note: Str) -> Bool {
  is_allowed("cora", :coordinator, db => {
    db.hazard_marks.put((id, 1), mark_by("cora"))
    _ = db.requests.update(id, request => {
      request.is_hazardous = true
      request.booking = Booking { day, basis: sample_state().facts(request), note }
    })
  })
}

test "a hazard waits over a week only for a reason" {
  expect may_book_hazard(2, 7, "") and may_book_hazard(2, 8, "Frost")
  expect not may_book_hazard(2, 8, " ")
  expect may_book_hazard(3, 8, "Frost") and not may_book_hazard(3, 8, "From 7 am")
}

// Books the request for a day that another sidewalk has too.
fn may_share_day(id: Int, day: Day, limit: limits.DailyLimit) -> Bool {
  is_allowed("cora", :coordinator, db => {
    db.policy.limits.sidewalk = limit
    var other = Request { spot: on_elm(60), reported_on: 4, max_wait: 60, is_hazardous: true }
    other.booking = Booking { day, basis: db.facts(other), note: "Frost" }
    db.requests.insert(4, other)
    db.hazard_marks.insert((4, 0), mark_by("cora"))
    _ = db.requests.update(id, request => {
      request.booking = Booking { day, basis: sample_state().facts(request), note: "Frost" }
    })
  })
}

test "no repair is booked onto a full day, unless it's a hazard, its deadline or its own day" {
  expect may_share_day(3, 8, limit: 2) and not may_share_day(3, 8, limit: 1)
  expect may_share_day(2, 8, limit: 1)
  expect may_share_day(3, each(7, 64), limit: 1)
}

fn may_book_during(pause: SavedPause, id: Int, day: Day) -> Bool {
  is_allowed("cora", :coordinator, db => {
    db.pauses.put(1, pause)
    _ = db.requests.update(id, request => {
      request.booking = Booking { day, basis: sample_state().facts(request), note: "Frost" }
    })
  })
}

test "no repair is booked onto a paused day, unless it's a hazard or its deadline" {
  for day in [Day(7), 8] { expect not may_book_during(pause_on(day), 3, day) }
  expect may_book_during(each(pause_on(7), pause_on(9), pause_on(8, :lawn)), 3, 8)
  expect may_book_during(pause_on(8), 2, 8) and may_book_during(pause_on(64), 3, 64)
}
