// The coordinator's settings: the maximum wait, the settling periods and the time zone.
import calls { Edit }
import tzdata
import server/backend { User }
import ../share/holds { MaxWait, SettlingDays }
import ./access
import ./records { Policy }
import ./state { State }

pub data Settings {
  max_wait: MaxWait,
  sidewalk_days: SettlingDays,
  driveway_days: SettlingDays,
  lawn_days: SettlingDays,
  time_zone: Text,
}

fn Settings.new(policy: Policy) -> Settings {
  Policy { max_wait, sidewalk_days, driveway_days, lawn_days, time_zone, limits: _ } = policy
  Settings { max_wait, sidewalk_days, driveway_days, lawn_days, time_zone }
}

export query current(user: User, db: State) -> Settings {
  access.check_coordinates(user)
  Settings(db.policy)
}

export mutation change(user: User, edit db: State, settings: Edit<Settings>) -> Settings {
  access.check_coordinates(user)
  Settings { max_wait, sidewalk_days, driveway_days, lawn_days, time_zone } =
    settings.over(Settings(db.policy))
  if tzdata.load(time_zone) is none {
    fail calls.invalid("Enter a time zone such as America/Chicago.", field: "time_zone")
  }

  db.policy = Policy { ..db.policy, max_wait, sidewalk_days, driveway_days, lawn_days, time_zone }
  Settings(db.policy)
}
