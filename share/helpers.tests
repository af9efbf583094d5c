// What the tests of this folder share. Day 0 is January 1, 1970.
import ./days { Day }
import ./holds { DigDates, Facts }
import ./places { Spot, Surface }
import ./progress { Summary }

// Day 4 was a Monday, so a wait of 30 days from it ends on Wednesday, day 34.
pub fn facts_with(spans: List<(Day, Day)>) -> Facts {
  var digs = List<DigDates>()
  for id, span in spans {
    digs.push(DigDates { id, work: :valve, start: span.0, end: span.1 })
  }

  Facts { reported_on: 4, max_wait: 30, settling_days: 10, is_hazardous: false, digs }
}

// An open request with no booking. Day 5 is Tuesday, January 6, and day 34 is February 4.
pub fn request_with(
  id: Int = 1,
  facts: Facts = facts_with([]),
  surface: Surface = :sidewalk,
  today: Day = 5,
) -> Summary {
  spot = Spot { house: 14, street: "Elm Street", surface }
  Summary { id, revision: 1, spot, facts, booking: none, pauses: [], closing: none, today }
}
