// What the scenes share. Each scene starts on Monday, March 1, 2027.
import time
import server/scenarios { TestClient }
import ../share/days { Day }
import ../share/places { HouseNumber, Spot, Surface }
import ../share/progress { Summary }
import ./reports
import ./requests

// Reads a date in 2027, such as "03-15".
pub fn date(month_and_day: Str) -> time.Date {
  time.Date.parse("2027-{month_and_day}") else panic("not a date")
}

pub fn day(month_and_day: Str) -> Day { date(month_and_day).day_number() }

pub fn on_elm(house: HouseNumber, surface: Surface = :sidewalk) -> Spot {
  Spot { house, street: "Elm Street", surface }
}

pub fn report(resident: TestClient, spot: Spot, is_hazardous: Bool = false) -> Int {
  resident.send(Server.reports.add(spot, is_hazardous, "A gravel patch", "555-0100"))
}

pub fn summary(person: TestClient, id: Int) -> Summary {
  person.send(Server.requests.details(id)).summary
}
