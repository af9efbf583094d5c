// Reading requests.
import calls { Seen }
import server/backend { Now, User }
import ../share/days { Day }
import ../share/progress { Summary }
import ./access
import ./digs { ListedDig }
import ./records { Event, Request }
import ./state { State }

pub data ShownReport { name: Text, made_on: Day, description: Text, phone: Text }

// `digs` is empty unless the user is staff.
pub data Details {
  summary: Summary,
  reports: List<ShownReport>,
  history: List<Event>,
  digs: List<ListedDig>,
  may_coordinate: Bool,
}

// Gives the newest first.
export query mine(user: User, now: Now, db: State) -> List<Summary> {
  today = db.policy.today(now)
  access.own_request_ids(db, user)
    .reversed()
    .map(id => db.summary(id, access.request(db, user, id), today))
}

export query details(user: User, now: Now, db: State, id: Int) -> Details {
  request = access.request(db, user, id)
  summary = db.summary(id, request, db.policy.today(now))
  readable_digs = summary.facts.digs.filter(_ => access.works_here(user.role))
  Details {
    summary,
    reports: access.reports(db, user, id).map(it => ShownReport {
      name: it.name,
      made_on: it.made_on,
      description: it.description,
      phone: it.phone,
    }),
    history: request.history,
    digs: readable_digs.map(dig => digs.listed(db, user, dig.id)),
    may_coordinate: access.coordinates(user.role),
  }
}

// Returns the request that the user is deciding on, unless their screen is out of date.
pub fn as_seen(db: State, user: User, seen: Seen<Summary>, today: Day) -> Request {
  request = access.request(db, user, seen.value.id)
  current = db.summary(seen.value.id, request, today)
  news = if current.facts.digs == seen.value.facts.digs {
    "This request has just changed."
  } else {
    "A crew has just changed the digs at this address."
  }

  message = "{news} Nothing was saved, so look it over and confirm again."
  seen.check_unchanged(current, message: message)
  request
}
