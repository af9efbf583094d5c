// Where a request stands.
import ./days { Day }
import ./holds { Facts, Hold }
import ./places { Spot }

// A request as it's shown, with nothing about who reported it.
pub data Summary { key id: Int, spot: Spot, facts: Facts, today: Day }

pub fn Summary.earliest(self) -> Day { @facts.earliest(@today) }

pub fn Summary.current_hold(self) -> Hold? {
  hold = try @facts.hold()
  if hold.until > @today { hold } else { none }
}

pub fn Summary.is_overdue(self) -> Bool { @today > @facts.deadline() }

pub table Stage | label: Str {
  ready         | "Ready to book"
  held          | "Waiting for a dig"
  settling      | "Soil settling"
}

pub fn Summary.stage(self) -> Stage {
  hold = @current_hold() else return :ready
  if hold.dig.end < @today { :settling } else { :held }
}
