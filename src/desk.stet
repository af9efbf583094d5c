// The coordinator's lists.
import fields
import text_search
import time
import extra/data_table { Query, ServerPage }
import server/backend { Now, User }
import ../share/days
import ../share/progress { Summary }
import ./access
import ./state { State }

// Gives hazards first, then bookings that are in doubt, and then the rest by their deadlines.
export query open_requests(user: User, now: Now, db: State) -> List<Summary> {
  access.check_coordinates(user)
  today = db.policy.today(now)
  access.open_requests(db, user)
    .map(((id, request)) => db.summary(id, request, today))
    .sorted_by(it => (not it.facts.is_hazardous, it.doubt() is none, it.facts.deadline(), it.id))
}

pub data ClosedRow { id: Int, title: Text, outcome: Text, closed_on: time.Date, days_open: Int }

pub ClosedRow is fields.Fields

// Gives the most recently closed first.
export query closed_requests(user: User, db: State, query: Query) -> ServerPage<ClosedRow> {
  access.check_coordinates(user)
  words = query.search_words()
  var found = List<ClosedRow>()
  for row in db.requests.all() {
    (id, request) = (row.key(), row.value())
    closing = request.closing else continue
    title = request.spot.title()
    if not words.all(word => text_search.contains("{title} {id}", word)) { continue }
    found.push(ClosedRow {
      id,
      title,
      outcome: closing.outcome.stage().label,
      closed_on: days.date(closing.day),
      days_open: closing.day - request.reported_on,
    })
  }

  query.page_of(found.sorted_by(it => it.closed_on).reversed())
}
