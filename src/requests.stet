// Reading requests.
import server/backend { Now, User }
import ../share/days { Day }
import ../share/pauses { Pause }
import ../share/progress { Summary }
import ./access
import ./actions { Action }
import ./digs { ListedDig }
import ./free_days
import ./merges
import ./records { Event }
import ./roles { Role }
import ./state { State }

// These copy `Report` and `HazardMark` on purpose. Those are private rows, so a field that's added
// to one isn't sent to any page until it's added here too.
pub data ShownReport { name: Text, made_on: Day, description: Text, phone: Text, follow_up: Text }
pub data ShownMark { name: Text, day: Day }

// `digs` is empty unless the user is staff, and `hazard_marks` unless they coordinate.
// `first_free_day` is only for someone who may book it, and `offered` has what they can do to it.
pub data Details {
  summary: Summary,
  pauses_ahead: List<Pause>,
  first_free_day: Day?,
  reports: List<ShownReport>,
  hazard_marks: List<ShownMark>,
  history: List<Event>,
  digs: List<ListedDig>,
  offered: List<Action>,
  has_reported: Bool,
}

// Gives the newest first.
export query mine(user: User, now: Now, db: State) -> List<Summary> {
  claim if succeeds {
    every shown in result { is_current(db, now, shown) }
  }

  today = db.policy.today(now)
  var summaries = List<Summary>()
  for id in reverse access.own_request_ids(db, user) {
    summaries.push(db.summary(id, access.request(db, user, id), today))
  }

  summaries
}

export query details(user: User, now: Now, db: State, id: Int) -> Details {
  claim if succeeds { is_current(db, now, result.summary) }

  // It's the request that was asked for, unless that was merged away and they don't coordinate.
  claim if succeeds and result.summary.id != id {
    user.role < Role.coordinator.rank()
      and not db.reports.has((id, user.id))
      and db.requests.row(id)?.closing is not none
      and result.summary.id == merges.current_id(db, id)
  }

  // A link never shows a resident a request that they aren't on.
  claim if succeeds {
    user.role >= Role.coordinator.rank() or db.reports.has((result.summary.id, user.id))
  }

  shown_id = access.linked_id(db, user, id)
  request = access.request(db, user, shown_id)
  summary = db.summary(shown_id, request, db.policy.today(now))
  readable_digs = summary.facts.digs.filter(_ => access.works_here(user.role))
  offered = actions.offered(db, user, summary)
  Details {
    summary,
    pauses_ahead: pauses_ahead(db, summary),
    first_free_day: if offered.has(:book) {
      free_days.first_weekday(db, request.spot.surface, summary.earliest())
    } else {
      none
    },
    reports: access.reports(db, user, shown_id).map(it => ShownReport {
      name: it.name,
      made_on: it.made_on,
      description: it.description,
      phone: it.phone,
      follow_up: it.follow_up,
    }),
    hazard_marks: access.hazard_marks(db, user, shown_id, request.duplicates)
      .map(it => ShownMark { name: it.name, day: it.day }),
    history: request.history,
    digs: readable_digs.map(dig => digs.listed(db, user, dig.id, summary.today)),
    offered,
    has_reported: access.has_reported(db, user, shown_id),
  }
}

// The pauses on the earliest day of a request that's waiting to be booked.
fn pauses_ahead(db: State, request: Summary) -> List<Pause> {
  if request.closing is not none or request.booking is not none or request.facts.is_hazardous {
    return []
  }

  db.pauses_on(request.spot.surface, request.earliest())
}

// The page works out the date and the reason from these fields.
spec fn is_current(db: State, now: Moment, shown: Summary) -> Bool {
  db.requests.row(shown.id) is some(saved)
    and shown.facts == db.facts(saved)
    and shown.booking == saved.booking
    and shown.pauses == db.pauses_against(saved, shown.facts)
    and shown.closing == saved.closing
    and shown.today == db.policy.today(now)
}
