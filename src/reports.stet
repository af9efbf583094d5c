// Reporting a patch.
import time
import server/backend { Now, User }
import ../share/places { Spot }
import ./state { Request, State }

// Returns the request's number.
export mutation add(_user: User, now: Now, edit db: State, spot: Spot, is_hazardous: Bool) -> Int {
  db.last_request_id += 1
  reported_on = time.date(now).day_number()
  db.requests.insert(db.last_request_id, Request { spot, reported_on, is_hazardous })
  db.last_request_id
}
