// Who may see and do what. Queries and mutations get their rows from these functions, and don't
// test the user themselves.
import calls
import server/backend { User }
import server/private_rows { Private }
import ./actions { Action }
import ./merges
import ./records { Dig, HazardMark, Note, Report, Request }
import ./roles { Role }
import ./state { State }

pub fn works_here(rank: Int) -> Bool { rank >= Role.crew.rank() }
pub fn coordinates(rank: Int) -> Bool { rank >= Role.coordinator.rank() }

pub fn check_coordinates(user: User) {
  if not coordinates(user.role) { fail calls.forbidden("That's only for a coordinator.") }
}

// A resident's account can be enabled by a coordinator, but anyone else's only by an admin.
pub fn may_enable(rank: Int, account_rank: Int) -> Bool {
  if works_here(account_rank) { rank >= Role.admin.rank() } else { coordinates(rank) }
}

// ## Requests

// Anyone who may not see the request gets the same answer as if there were none.
pub fn request(db: State, user: User, id: Int) -> Request {
  claim succeeds
    == (db.requests.has(id) and (coordinates(user.role) or db.reports.has((id, user.id))))

  may_see = coordinates(user.role) or has_reported(db, user, id)
  if may_see and db.requests.get(id) is some(saved) { return saved }
  fail calls.not_found("You have no request with that number.")
}

// The request that a link to this number is for. Only a coordinator is shown a duplicate, since a
// merge moves its reports.
pub fn linked_id(db: State, user: User, id: Int) -> Int {
  if coordinates(user.role) or has_reported(db, user, id) { id } else { merges.current_id(db, id) }
}

pub fn has_reported(db: State, user: User, id: Int) -> Bool { db.reports.has((id, user.id)) }

pub fn allowed_actions(db: State, user: User, id: Int) -> List<Action> {
  is_reporter = has_reported(db, user, id)
  Action.all.filter(action => match action {
    :withdraw => is_reporter
    :reopen | :mark_hazard => is_reporter or coordinates(user.role)
    else => coordinates(user.role)
  })
}

pub fn check_may(db: State, user: User, id: Int, action: Action) {
  if allowed_actions(db, user, id).has(action) { return }
  who = if action is :withdraw { "someone who reported it" } else { "a coordinator" }
  fail calls.forbidden("Only {who} can do that to this request.")
}

pub fn own_request_ids(db: State, user: User) -> List<Int> {
  db.reports.all_with_key(it => it.reporter, user.id).keys().map(key => key.0)
}

pub fn open_requests(db: State, user: User) -> List<(Int, Request)> {
  check_works_here(user)
  db.requests.all_by(it => it.open_spot).to_list()
}

// ## Reports

// A coordinator gets all of a request's reports, and anyone else only their own.
pub fn reports(db: State, user: User, id: Int) -> List<Report> {
  rows: List<Private<Report>> = if coordinates(user.role) {
    db.reports.all().under(id).values()
  } else {
    [db.reports.get((id, user.id)) else return []]
  }

  rows.filter_map(stored => read_report(user, stored)).sorted_by(it => it.made_on)
}

pub fn read_report(user: User, stored: Private<Report>) -> Report? {
  claim (result is not none) == (stored.owner == user.id or user.role >= Role.coordinator.rank())

  if stored.owner != user.id and not coordinates(user.role) { return none }
  copy (try stored.read(private_rows.read_as(stored.owner)))
}

// Adds more from the same person to their report, without showing either to the caller.
pub fn extended_report(stored: Private<Report>, more: Private<Report>) -> Private<Report> {
  claim result.owner == stored.owner

  reader = private_rows.read_as(stored.owner)
  var whole = copy (stored.read(reader) else panic("it's read as its owner"))
  whole.add(more.read(reader) else panic("the same person made both"))
  Private(stored.owner, whole)
}

// ## Hazard marks

// The owner of every hazard mark, and of every dig's notes.
pub const the_utility = "utility"

// Says who has marked the request or its duplicates, with the oldest mark first.
pub fn hazard_marks(db: State, user: User, id: Int, duplicates: [Int]) -> List<HazardMark> {
  claim user.role >= Role.coordinator.rank() or result.is_empty()

  if not coordinates(user.role) { return [] }
  ([id] + duplicates)
    .flat_map(marked => db.hazard_marks.all().under(marked).values())
    .map(
      stored => copy (stored.read(private_rows.read_as(the_utility))
        else panic("the utility owns all marks"))
    )
    .sorted_by(it => it.day)
}

// ## Digs

pub fn check_works_here(user: User) {
  if not works_here(user.role) { fail calls.forbidden("That's only for the utility's staff.") }
}

pub fn dig(db: State, user: User, id: Int) -> Dig {
  check_works_here(user)
  db.digs.get(id) else fail calls.not_found("There's no dig with that number.")
}

pub fn dig_notes(db: State, user: User, id: Int) -> Note {
  claim if succeeds { user.role >= Role.crew.rank() }

  check_works_here(user)
  stored = db.dig_notes.get(id) else return ""
  copy (stored.read(private_rows.read_as(the_utility)) else panic("the utility owns all notes"))
}

// A resident isn't told which streets others have reported.
pub fn known_streets(db: State, user: User) -> Set<Text> {
  var streets = Set<Text>()
  for row in db.digs.all() {
    dig = row.value()
    if not dig.is_canceled { _ = streets.add(dig.stretch.street) }
  }

  if works_here(user.role) {
    for row in db.requests.all_by(it => it.open_spot) { _ = streets.add(row.value().spot.street) }
  }

  streets
}
