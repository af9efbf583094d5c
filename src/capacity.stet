// What the crews can do: each surface's daily limit, and the pauses.
import calls { Edit }
import time
import server/backend { Now, User }
import ../share/days
import ../share/limits { Limits }
import ../share/pauses { Pause }
import ../share/places { Surface }
import ./access
import ./digs
import ./records { Policy, Reason, SavedPause }
import ./state { State }

export query daily_limits(user: User, db: State) -> Limits {
  access.check_works_here(user)
  db.policy.limits
}

export mutation set_limits(user: User, edit db: State, change: Edit<Limits>) -> Limits {
  claim moves_no_date(old db, db)

  access.check_coordinates(user)
  db.policy.limits = change.over(db.policy.limits)
  db.policy.limits
}

// Gives those that haven't ended, with the first to begin first.
export query current_pauses(user: User, now: Now, db: State) -> List<Pause> {
  access.check_coordinates(user)
  db.pauses_from(db.policy.today(now)).sorted_by(it => it.first)
}

// For the calendar, which goes back as far as the list of digs.
export query recent_pauses(user: User, now: Now, db: State) -> List<Pause> {
  access.check_works_here(user)
  db.pauses_from(db.policy.today(now) - digs.days_listed)
}

// Returns the pause's number.
export mutation add_pause(
  user: User,
  now: Now,
  edit db: State,
  starts_on: time.Date,
  ends_on: time.Date,
  surfaces: List<Surface>,
  reason: Reason,
) -> Int {
  claim moves_no_date(old db, db)

  access.check_coordinates(user)
  today = days.date(db.policy.today(now))
  if ends_on < today { fail calls.invalid("That day has passed.", field: "ends_on") }
  if today.plus_months(24) is some(latest) and ends_on > latest {
    fail calls.invalid("Check the year. That's over two years away.", field: "ends_on")
  }

  if ends_on < starts_on {
    fail calls.invalid("A pause can't end before it starts.", field: "ends_on")
  }

  if surfaces.is_empty() {
    fail calls.invalid("Choose at least one surface.", field: "surfaces")
  }

  db.last_pause_id += 1
  db.pauses.insert(db.last_pause_id, SavedPause {
    first: starts_on.day_number(),
    last: ends_on.day_number(),
    surfaces: Surface.all.filter(it => surfaces.has(it)),
    reason,
  })

  db.last_pause_id
}

// A pause is never edited, so its number is enough to say what the coordinator saw.
export mutation remove_pause(user: User, edit db: State, id: Int) {
  claim moves_no_date(old db, db)

  access.check_coordinates(user)
  if not db.pauses.has(id) { fail calls.not_found("That pause has already been removed.") }
  db.pauses.remove(id)
}

// Says that no request is edited, and that what its deadline and earliest day rest on is the same.
spec fn moves_no_date(before: State, after: State) -> Bool {
  identical(after.requests, before.requests)
    and identical(after.digs, before.digs)
    and after.policy == Policy { ..before.policy, limits: after.policy.limits }
}
