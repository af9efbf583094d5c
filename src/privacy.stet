// Proves that a request's page gives away nothing private. Each function asks for that page's data
// twice, and changes a secret in between. Nothing calls them, but `stet prove` proves them.
import calls { CallError }
import error
import server/backend { Now, User }
import server/private_rows { Private }
import ./records { HazardMark, Name, Note, Report }
import ./requests { Details }
import ./roles { Role }
import ./state { State }

// A refusal could give a secret away too.
type Outcome = replied(Details) | refused(CallError) | failed(error.Error)

fn ask(user: User, now: Now, db: State, id: Int) -> Outcome {
  details = requests.details(user, now, db, id) catch failure {
    return match failure {
      CallError(refusal) => :refused(refusal)
      error.Error(fault) => :failed(fault)
    }
  }

  :replied(details)
}

// A report has its maker's name, phone number and words, whether they signed in or phoned.
pub fn hides_other_reports(
  edit db: State,
  user: User,
  now: Now,
  id: Int,
  key: (Int, Text),
  report: Private<Report>,
) -> ProofOnly<Bool> fails nothing {
  claim result

  if user.role >= Role.coordinator.rank() or key.1 == user.id { return proof_only(true) }
  before = ask(user, now, db, id)
  db.reports.put(key, report)
  after = ask(user, now, db, id)
  proof_only(identical(before, after))
}

pub fn hides_hazard_marks(
  edit db: State,
  user: User,
  now: Now,
  id: Int,
  key: (Int, Int),
  mark: Private<HazardMark>,
) -> ProofOnly<Bool> fails nothing {
  claim result

  if user.role >= Role.coordinator.rank() { return proof_only(true) }
  before = ask(user, now, db, id)
  db.hazard_marks.put(key, mark)
  after = ask(user, now, db, id)
  proof_only(identical(before, after))
}

pub fn hides_names_and_dig_notes(
  edit db: State,
  user: User,
  now: Now,
  id: Int,
  name: (Text, Name),
  notes: (Int, Private<Note>),
) -> ProofOnly<Bool> fails nothing {
  claim result

  if user.role >= Role.crew.rank() { return proof_only(true) }
  before = ask(user, now, db, id)
  db.names.put(name.0, name.1)
  db.dig_notes.put(notes.0, notes.1)
  after = ask(user, now, db, id)
  proof_only(identical(before, after))
}
