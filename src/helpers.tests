// What the scenes share. Each scene starts on Monday, March 1, 2027.
import calls { Edit, Seen }
import time
import server/scenarios { TestClient }
import ../share/days { Day }
import ../share/limits { DailyLimit, Limits }
import ../share/places { HouseNumber, Spot, Stretch, Surface }
import ../share/progress { Summary }
import ../share/wording
import ./capacity
import ./digs { Plan }
import ./people { invited }
import ./records { Reason }
import ./reports
import ./requests
import ./scheduling
import ./trades

// Reads a date in 2027, such as "03-15".
pub fn date(month_and_day: Str) -> time.Date {
  time.Date.parse("2027-{month_and_day}") else panic("not a date")
}

pub fn day(month_and_day: Str) -> Day { date(month_and_day).day_number() }

pub fn on_elm(house: HouseNumber, surface: Surface = :sidewalk) -> Spot {
  Spot { house, street: "Elm Street", surface }
}

pub fn report(resident: TestClient, spot: Spot, is_hazardous: Bool = false) -> Int {
  resident.send(Server.reports.add(spot, is_hazardous, "A gravel patch", "555-0100"))
}

// Logs a call from Mr. Okafor.
pub fn log_call(person: TestClient, spot: Spot, called_on: Day, is_hazardous: Bool = false) -> Int {
  person.send(
    Server.reports.add_for_caller(spot, is_hazardous, "", "", "Mr. Okafor", days.date(called_on))
  )
}

pub fn summary(person: TestClient, id: Int) -> Summary {
  person.send(Server.requests.details(id)).summary
}

// The answer to "when?" that they read.
pub fn headline(person: TestClient, id: Int) -> Text { wording.headline(summary(person, id)) }

// What the request's history says, with the oldest first.
pub fn events(person: TestClient, id: Int) -> List<Text> {
  person.send(Server.requests.details(id)).history.map(it => it.text)
}

pub fn coordinator() -> TestClient { invited("cora", :coordinator).0 }
pub fn crew() -> TestClient { invited("dan", :crew).0 }

// A dig past numbers 10 to 20, with the street spelled differently from `on_elm`.
pub fn elm_dig(start: Str, end: Str) -> Plan {
  Plan {
    stretch: Stretch { street: "Elm St.", first_house: 10, last_house: 20, side: :both },
    work: :water_main,
    starts_on: date(start),
    ends_on: date(end),
    crew: "Crew A",
    notes: "Gate code 4471",
  }
}

pub fn cancel_dig(person: TestClient, id: Int, was_ground_broken: Bool? = none) {
  person.send(Server.digs.cancel(Seen.of(person.send(Server.digs.one(id))), was_ground_broken))
}

// Books from a screen that's up to date.
pub fn book_for(person: TestClient, id: Int, month_and_day: Str, note: Str = "") {
  person.send(Server.scheduling.book(Seen.of(summary(person, id)), date(month_and_day), note))
}

pub fn trade_days(person: TestClient, id: Int, other_id: Int) {
  person.send(Server.trades.trade(Seen.of(summary(person, id)), Seen.of(summary(person, other_id))))
}

// If the spot already has an open request, this merges the two.
pub fn correct_to(person: TestClient, id: Int, spot: Spot) {
  _ = person.send(Server.reports.correct_address(id, Edit.of(summary(person, id).spot, spot)))
}

pub fn limit_sidewalks(person: TestClient, sidewalk: DailyLimit?) {
  saved = person.send(Server.capacity.daily_limits())
  _ = person.send(Server.capacity.set_limits(Edit.of(saved, Limits { ..saved, sidewalk })))
}

// Returns the pause's number.
pub fn pause(
  person: TestClient,
  first: Str,
  last: Str,
  reason: Reason = "Frost",
  surfaces: List<Surface> = [:sidewalk],
) -> Int {
  person.send(Server.capacity.add_pause(date(first), date(last), surfaces, reason))
}
