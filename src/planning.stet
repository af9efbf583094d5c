// Planning many repairs at once.
import calls { CallError }
import unicode
import server/backend { Now, User }
import ../share/days { Day }
import ../share/places { Surface }
import ../share/plans { Choice, RepairPlan, Room }
import ../share/progress { Summary }
import ./access
import ./free_days
import ./scheduling
import ./state { State }

// `street` is the one that was asked for, and is blank for all streets.
pub data StreetPlan { street: Text, plan: RepairPlan }

export query propose(user: User, now: Now, db: State, street: Text) -> StreetPlan {
  access.check_coordinates(user)
  (today, key, is_for_all) =
    (db.policy.today(now), places.street_key(street), unicode.trim(street).is_empty())
  requests = access.open_requests(db, user)
    .filter(((_, request)) => is_for_all or places.street_key(request.spot.street) == key)
    .map(((id, request)) => db.summary(id, request, today))
  last_deadline = requests.map(it => it.facts.deadline()).max() else today
  StreetPlan { street, plan: plans.propose(requests, room_between(db, today, last_deadline)) }
}

// With no limit, a day has room for a whole plan.
fn room_between(db: State, first: Day, last: Day) -> Room {
  var room = Room()
  for number in first..=last {
    day = Day(number)
    for surface in Surface.all {
      if free_days.is_paused(db, surface, day) { continue }
      room[(surface, day)] = free_days.room(db, surface, day) else plans.max_proposals
    }
  }

  room
}

table Snag    | text: Str {
  changed     | "Something has changed for"
  digs_differ | "A crew has changed the digs for"
  day_taken   | "The day is no longer free for"
}

// Books all of the ticked rows, or else none.
export mutation save(user: User, now: Now, edit db: State, choices: List<Choice>) {
  access.check_coordinates(user)
  today = db.policy.today(now)
  var snags = List<(Int, Snag)>(), vacated = List<(Surface, Day)>()
  for choice in choices {
    request = access.request(db, user, choice.id)
    current = db.summary(choice.id, request, today)
    if snag_in(db, current, choice, vacated) is some(snag) {
      snags.push((choice.id, snag))
      continue
    }

    if request.booking is some(it) and it.day != choice.day {
      vacated.push((request.spot.surface, it.day))
    }

    scheduling.save_booking(edit db, request, current, choice.day, current.note())
  }

  if not snags.is_empty() { fail refusal(snags) }  // This undoes the other rows.
}

// Unlike the form, this makes no exception for a deadline, since the row was shown on a free day.
// `vacated` has the places that earlier rows have left, which still count, as they did in the plan.
fn snag_in(db: State, current: Summary, choice: Choice, vacated: [(Surface, Day)]) -> Snag? {
  if current.revision != choice.revision { return :changed }
  if current.facts.digs != choice.facts.digs { return :digs_differ }
  if current.facts != choice.facts or not plans.needs_day(current) { return :changed }
  (surface, day) = (current.spot.surface, choice.day)
  if not plans.suits(current, day) or free_days.is_paused(db, surface, day) { return :day_taken }
  if current.booking?.day == day { return none }
  room = free_days.room(db, surface, day) else return none
  if room > vacated.count(it => it == (surface, day)) { none } else { :day_taken }
}

fn refusal(snags: [(Int, Snag)]) -> CallError {
  var message = "Nothing was booked."
  for snag in Snag.all {
    ids = snags.filter(it => it.1 == snag).map(it => "{it.0}")
    if ids.is_empty() { continue }
    message.add(
      " {snag.text} {if ids.size == 1 { "request" } else { "requests" }} {ids.join(", ")}."
    )
  }

  calls.invalid(message).with_code(plans.out_of_date)
}
