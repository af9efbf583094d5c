// Closing and reopening a request, and saying whether it's a hazard.
import calls { Seen }
import server/backend { Now, User }
import server/private_rows { Private }
import ../share/days { Day }
import ../share/progress { Summary }
import ./access
import ./account
import ./actions
import ./records { Note, Reason, Report }
import ./reports
import ./state { State }

export mutation restore(user: User, now: Now, edit db: State, seen: Seen<Summary>, note: Note) {
  today = db.policy.today(now)
  request = actions.begin(db, user, seen, :restore, today)
  db.close(seen.value.id, request, today, :restored, note)
}

export mutation decline(user: User, now: Now, edit db: State, seen: Seen<Summary>, note: Reason) {
  today = db.policy.today(now)
  request = actions.begin(db, user, seen, :decline, today)
  db.close(seen.value.id, request, today, :declined, note)
}

// A request that others have reported stays open without this resident, and so does a hazard.
export mutation withdraw(user: User, now: Now, edit db: State, seen: Seen<Summary>) {
  (id, today) = (seen.value.id, db.policy.today(now))
  request = actions.begin(db, user, seen, :withdraw, today)
  if request.is_hazardous or db.reports.count_under(id) > 1 {
    db.reports.remove((id, user.id))
  } else {
    db.close(id, request, today, :withdrawn, "")
  }
}

export mutation reopen(
  user: User,
  now: Now,
  edit db: State,
  seen: Seen<Summary>,
  follow_up: Note?,
) {
  today = db.policy.today(now)
  var request = actions.begin(db, user, seen, :reopen, today)
  if db.open_request_at(request.spot) is some(newer) {
    fail calls.invalid(
      "This patch has been reported again, as request {newer}. Report it to follow that one."
    )
  }

  request.reopen(today, "Reopened")
  db.requests.put(seen.value.id, request)
  add_follow_up(edit db, user, seen.value.id, follow_up, today)
}

export mutation mark_hazard(
  user: User,
  now: Now,
  edit db: State,
  seen: Seen<Summary>,
  follow_up: Note?,
) {
  today = db.policy.today(now)
  _ = actions.begin(db, user, seen, :mark_hazard, today)
  db.save_hazard_mark(seen.value.id, account.name_of(db, user.id), today)
  add_follow_up(edit db, user, seen.value.id, follow_up, today)
}

export mutation clear_hazard(
  user: User,
  now: Now,
  edit db: State,
  seen: Seen<Summary>,
  note: Reason,
) {
  today = db.policy.today(now)
  var request = actions.begin(db, user, seen, :clear_hazard, today)
  request.is_hazardous = false
  request.record(today, "No longer marked as a hazard", note)
  db.requests.put(seen.value.id, request)
}

const max_follow_up_length = 20_000

// A resident's words go in their own report, since their neighbors can read the history.
fn add_follow_up(edit db: State, user: User, id: Int, words: Note?, today: Day) {
  follow_up = words else return
  stored = db.reports.get((id, user.id)) else return
  earlier = access.read_report(user, stored) else panic("it's their own")
  if earlier.follow_up.char_count() >= max_follow_up_length {
    fail calls.invalid("Your report has no room for more. Leave this blank, and phone us instead.")
  }

  name = account.name_of(db, user.id)
  report = Report { name, made_on: today, description: "", phone: "", follow_up }
  reports.attach(edit db, (id, user.id), Private(user.id, report))
}
