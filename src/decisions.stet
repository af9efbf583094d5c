// Closing and reopening a request, and saying whether it's a hazard.
import calls { Seen }
import server/backend { Now, User }
import server/private_rows { Private }
import ../share/progress { Summary }
import ./access
import ./actions
import ./records { Note, Reason }
import ./state { State }

export mutation restore(user: User, now: Now, edit db: State, seen: Seen<Summary>, note: Note) {
  today = db.policy.today(now)
  var request = actions.begin(db, user, seen, :restore, today)
  request.close(today, :restored, note)
  db.requests.put(seen.value.id, request)
}

export mutation decline(user: User, now: Now, edit db: State, seen: Seen<Summary>, note: Reason) {
  today = db.policy.today(now)
  var request = actions.begin(db, user, seen, :decline, today)
  request.close(today, :declined, note)
  db.requests.put(seen.value.id, request)
}

// A request that others have reported stays open without this resident, and so does a hazard.
export mutation withdraw(user: User, now: Now, edit db: State, seen: Seen<Summary>) {
  (id, today) = (seen.value.id, db.policy.today(now))
  var request = actions.begin(db, user, seen, :withdraw, today)
  if request.is_hazardous or db.reports.count_under(id) > 1 {
    db.reports.remove((id, user.id))
  } else {
    request.close(today, :withdrawn, "")
    db.requests.put(id, request)
  }
}

export mutation reopen(
  user: User,
  now: Now,
  edit db: State,
  seen: Seen<Summary>,
  follow_up: Note?,
) {
  today = db.policy.today(now)
  var request = actions.begin(db, user, seen, :reopen, today)
  if db.open_request_at(request.spot) is some(newer) {
    fail calls.invalid(
      "This patch has been reported again, as request {newer}. Report it to follow that one."
    )
  }

  request.closing = none
  request.record(today, "Reopened")
  db.requests.put(seen.value.id, request)
  add_follow_up(edit db, user, seen.value.id, follow_up)
}

export mutation mark_hazard(
  user: User,
  now: Now,
  edit db: State,
  seen: Seen<Summary>,
  follow_up: Note?,
) {
  today = db.policy.today(now)
  var request = actions.begin(db, user, seen, :mark_hazard, today)
  request.mark_hazardous(today)
  db.requests.put(seen.value.id, request)
  add_follow_up(edit db, user, seen.value.id, follow_up)
}

export mutation clear_hazard(
  user: User,
  now: Now,
  edit db: State,
  seen: Seen<Summary>,
  note: Reason,
) {
  today = db.policy.today(now)
  var request = actions.begin(db, user, seen, :clear_hazard, today)
  request.is_hazardous = false
  request.record(today, "No longer marked as a hazard", note)
  db.requests.put(seen.value.id, request)
}

// A resident's words go in their own report, since their neighbors can read the history.
fn add_follow_up(edit db: State, user: User, id: Int, follow_up: Note?) {
  stored = db.reports.get((id, user.id)) else return
  var report = access.read_report(user, stored) else return
  report.follow_up = follow_up else return
  db.reports.put((id, user.id), Private(user.id, report))
}
