// The coordinator's lists.
import server/backend { Now, User }
import ../share/progress { Summary }
import ./access
import ./state { State }

// Gives hazards first, then bookings that are in doubt, and then the rest by their deadlines.
export query open_requests(user: User, now: Now, db: State) -> List<Summary> {
  access.check_coordinates(user)
  today = db.policy.today(now)
  access.open_requests(db, user)
    .map(((id, request)) => db.summary(id, request, today))
    .sorted_by(it => (not it.facts.is_hazardous, it.doubt() is none, it.facts.deadline(), it.id))
}
