// Reporting a patch. Everyone who reports the same patch shares one request, and so one clock.
import calls
import server/backend { Now, User }
import server/private_rows { Private }
import ../share/days { Day }
import ../share/places { Spot }
import ./access
import ./account
import ./records { Event, Note, Phone, Report, Request }
import ./state { State }

// Returns the request's number.
export mutation add(
  user: User,
  now: Now,
  edit db: State,
  spot: Spot,
  is_hazardous: Bool,
  description: Note,
  phone: Phone,
) -> Int {
  today = db.policy.today(now)
  id = open_or_join(edit db, spot, is_hazardous, today)
  if access.has_reported(db, user, id) {
    fail calls.invalid("You've already reported this patch. It's request {id}, under My repairs.")
  }

  report = Report { name: account.name_of(db, user.id), made_on: today, description, phone }
  db.reports.insert((id, user.id), Private(user.id, report))
  id
}

fn open_or_join(edit db: State, spot: Spot, is_hazardous: Bool, today: Day) -> Int {
  id = db.open_request_at(spot) else open_request(edit db, spot, today)
  if is_hazardous {
    _ = db.requests.update(id, request => request.mark_hazardous(today))
  }

  id
}

fn open_request(edit db: State, spot: Spot, reported_on: Day) -> Int {
  history: List<Event> = [Event { day: reported_on, text: "Reported" }]
  db.last_request_id += 1
  db.requests.insert(db.last_request_id, Request {
    spot,
    reported_on,
    max_wait: db.policy.max_wait,
    history,
  })

  db.last_request_id
}
