// Planning many repairs at once.
import unicode
import server/backend { Now, User }
import ../share/days { Day }
import ../share/places { Surface }
import ../share/plans { RepairPlan, Room }
import ./access
import ./free_days
import ./state { State }

// `street` is the one that was asked for, and is blank for all streets.
pub data StreetPlan { street: Text, plan: RepairPlan }

export query propose(user: User, now: Now, db: State, street: Text) -> StreetPlan {
  access.check_coordinates(user)
  (today, key, is_for_all) =
    (db.policy.today(now), places.street_key(street), unicode.trim(street).is_empty())
  requests = access.open_requests(db, user)
    .filter(((_, request)) => is_for_all or places.street_key(request.spot.street) == key)
    .map(((id, request)) => db.summary(id, request, today))
  last_deadline = requests.map(it => it.facts.deadline()).max() else today
  StreetPlan { street, plan: plans.propose(requests, room_between(db, today, last_deadline)) }
}

// With no limit, a day has room for a whole plan.
fn room_between(db: State, first: Day, last: Day) -> Room {
  var room = Room()
  for number in first..=last {
    day = Day(number)
    for surface in Surface.all {
      if free_days.is_paused(db, surface, day) { continue }
      room[(surface, day)] = free_days.room(db, surface, day) else plans.max_proposals
    }
  }

  room
}
