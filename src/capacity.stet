// What the crews can do: each surface's daily limit.
import calls { Edit }
import server/backend { User }
import ../share/limits { Limits }
import ./access
import ./state { State }

export query daily_limits(user: User, db: State) -> Limits {
  access.check_works_here(user)
  db.policy.limits
}

export mutation set_limits(user: User, edit db: State, change: Edit<Limits>) -> Limits {
  access.check_coordinates(user)
  db.policy.limits = change.over(db.policy.limits)
  db.policy.limits
}
