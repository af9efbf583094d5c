// Where a request stands.
import ./days { Day }
import ./holds { Facts }
import ./places { Spot }

// A request as it's shown, with nothing about who reported it.
pub data Summary { key id: Int, spot: Spot, facts: Facts, today: Day }

pub fn Summary.earliest(self) -> Day { @facts.earliest(@today) }
