// Planning many repairs at once.
import calls { CallError }
import unicode
import server/backend { Now, User }
import ../share/days { Day }
import ../share/places { Surface }
import ../share/plans { Choice, RepairPlan, Room }
import ../share/progress { Summary }
import ./access
import ./free_days
import ./scheduling
import ./state { State }

// `street` is the one that was asked for, and is blank for all streets.
pub data StreetPlan { street: Text, plan: RepairPlan }

export query propose(user: User, now: Now, db: State, street: Text) -> StreetPlan {
  access.check_coordinates(user)
  (today, key, is_for_all) =
    (db.policy.today(now), places.street_key(street), unicode.trim(street).is_empty())
  requests = access.open_requests(db, user)
    .filter(((_, request)) => is_for_all or places.street_key(request.spot.street) == key)
    .map(((id, request)) => db.summary(id, request, today))
  last_deadline = requests.map(it => it.facts.deadline()).max() else today
  StreetPlan { street, plan: plans.propose(requests, room_between(db, today, last_deadline)) }
}

// With no limit, a day has room for a whole plan.
fn room_between(db: State, first: Day, last: Day) -> Room {
  var room = Room()
  for number in first..=last {
    day = Day(number)
    for surface in Surface.all {
      if free_days.is_paused(db, surface, day) { continue }
      room[(surface, day)] = free_days.room(db, surface, day) else plans.max_proposals
    }
  }

  room
}

table Snag    | text: Str {
  changed     | "Something has changed for"
  digs_differ | "A crew has changed the digs for"
  day_taken   | "The day is no longer free for"
}

// Books all of the ticked rows, or else none.
export mutation save(user: User, now: Now, edit db: State, choices: List<Choice>) {
  // Every row is booked, for the day and against the digs that the coordinator was shown.
  claim if succeeds {
    every choice in choices { is_booked(db, choice) }
  }

  // Nothing else is touched.
  claim every id: Int {
    choices.any(choice => choice.id == id) or db.requests.row(id) == (old db).requests.row(id)
  }

  access.check_coordinates(user)
  today = db.policy.today(now)
  var snags = List<(Int, Snag)>(), still_taken = List<(Surface, Day)>(), ids = Set<Int>()
  for done, choice in choices {
    invariant every id: Int { ids.has(id) == choices[..done].any(it => it.id == id) }
    invariant not snags.is_empty() or every earlier in choices[..done] { is_booked(db, earlier) }
    invariant every id: Int {
      ids.has(id) or db.requests.row(id) == (old db).requests.row(id)
    }

    invariant every id: Int { is_same_or_planned(old db, db, id) }

    if not ids.add(choice.id) { fail calls.invalid("A plan can have a request only once.") }
    request = access.request(db, user, choice.id)
    current = db.summary(choice.id, request, today)
    if snag_in(db, current, choice, still_taken) is some(snag) {
      snags.push((choice.id, snag))
      continue
    }

    if request.booking is some(it) and it.day != choice.day {
      still_taken.push((request.spot.surface, it.day))
    }

    spec so_far = db
    prove (old db).requests.row(choice.id) == request
    scheduling.save_booking(edit db, request, current, choice.day, current.note())
    prove current.booking?.day == choice.day
      or is_within_limit(db, current.spot.surface, choice.day)
    prove is_same_or_planned(old db, db, choice.id)
    proof others_stay_planned(old db, so_far, db, choice.id)
  }

  if not snags.is_empty() { fail refusal(snags) }  // This undoes the other rows.
}

spec fn is_booked(db: State, choice: Choice) -> Bool {
  db.requests.row(choice.id)?.booking is some(booking)
    and booking.day == choice.day
    and booking.basis == choice.facts
}

// What `State.rules` needs to know of each request, partway through a plan.
spec fn is_same_or_planned(before: State, after: State, id: Int) -> Bool {
  if after.requests.row(id) == before.requests.row(id) { return true }
  (some(was), some(now)) = (before.requests.row(id), after.requests.row(id)) else return false
  booking = now.booking else return false
  (surface, day) = (now.spot.surface, booking.day)
  not now.is_hazardous
    and now.closing is none
    and now.spot == was.spot
    and not (booking.basis.hold() is some(hold) and day < hold.until)
    and day <= booking.basis.deadline()
    and (every pause_id: Int { not before.is_paused_by(pause_id, surface, day) })
    and (was.booking?.day == day or is_within_limit(after, surface, day))
}

// A row fills no day past its limit, so it doesn't undo what's known of the others.
proof fn others_stay_planned(first: State, so_far: State, next: State, id: Int) {
  require every other: Int { is_same_or_planned(first, so_far, other) }
  require next.requests.differs_only_at(so_far.requests, id) and next.policy == so_far.policy
  require every surface: Surface, day: Day {
    next.places_taken(surface, day) <= so_far.places_taken(surface, day)
      or is_within_limit(next, surface, day)
  }

  claim every other: Int { other == id or is_same_or_planned(first, next, other) }
}

spec fn is_within_limit(db: State, surface: Surface, day: Day) -> Bool {
  limit = db.policy.limits.for_surface(surface) else return true
  db.places_taken(surface, day) <= limit
}

// Unlike the form, this makes no exception for a deadline, since the row was shown on a free day.
// `still_taken` has the places that earlier rows have left, which count as they did in the plan.
fn snag_in(db: State, current: Summary, choice: Choice, still_taken: [(Surface, Day)]) -> Snag? {
  claim if result is none {
    current.facts == choice.facts
      and current.closing is none
      and plans.suits(current, choice.day)
      and (every id: Int { not db.is_paused_by(id, current.spot.surface, choice.day) })
      and (current.booking?.day == choice.day
        or if db.policy.limits.for_surface(current.spot.surface) is some(limit) {
          db.places_taken(current.spot.surface, choice.day) < limit
        })
  }

  if current.revision != choice.revision { return :changed }
  if current.facts.digs != choice.facts.digs { return :digs_differ }
  if current.facts != choice.facts or not plans.needs_day(current) { return :changed }
  (surface, day) = (current.spot.surface, choice.day)
  if not plans.suits(current, day) or free_days.is_paused(db, surface, day) { return :day_taken }
  if current.booking?.day == day { return none }
  room = free_days.room(db, surface, day) else return none
  if room > still_taken.count(it => it == (surface, day)) { none } else { :day_taken }
}

fn refusal(snags: [(Int, Snag)]) -> CallError {
  var message = "Nothing was booked."
  for snag in Snag.all {
    ids = snags.filter(it => it.1 == snag).map(it => "{it.0}")
    if ids.is_empty() { continue }
    message.add(
      " {snag.text} {if ids.size == 1 { "request" } else { "requests" }} {ids.join(", ")}."
    )
  }

  calls.invalid(message).with_code(plans.out_of_date)
}
