// How many repairs of each surface the crews can make in a day.
import ./places { Surface }

pub type DailyLimit = Int
  where 1 <= it <= 99, "Enter from 1 to 99, or leave this blank for no limit."

pub data Limits {
  sidewalk: DailyLimit? = none,
  driveway: DailyLimit? = none,
  lawn: DailyLimit? = none,
}

pub fn Limits.for_surface(self, surface: Surface) -> DailyLimit? {
  match surface {
    :sidewalk => @sidewalk
    :driveway => @driveway
    :lawn => @lawn
  }
}

expect Surface.all.map(it => Limits { sidewalk: 1, driveway: 2, lawn: 3 }.for_surface(it) else 0)
  == [1, 2, 3]
