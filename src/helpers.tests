// What the scenes share. Each scene starts on Monday, March 1, 2027.
import calls { Edit, ExportCall, Seen }
import time
import server/scenarios { TestClient }
import ../share/days { Day }
import ../share/limits { DailyLimit, Limits }
import ../share/places { HouseNumber, Spot, Stretch, Surface }
import ../share/plans { Choice }
import ../share/progress { Summary }
import ../share/wording
import ./actions { Action }
import ./capacity
import ./decisions
import ./digs { DigForm }
import ./people { invited }
import ./planning
import ./records { Note, Reason }
import ./reports
import ./requests
import ./scheduling
import ./trades
import ./waits { Settings }

// ## Days and places

// Reads a date in 2027, such as "03-15".
pub fn date(month_and_day: Str) -> time.Date {
  time.Date.parse("2027-{month_and_day}") else panic("not a date")
}

pub fn day(month_and_day: Str) -> Day { date(month_and_day).day_number() }

pub fn on_elm(house: HouseNumber, surface: Surface = :sidewalk) -> Spot {
  Spot { house, street: "Elm Street", surface }
}

pub fn on(street: Str, house: HouseNumber) -> Spot { Spot { house, street, surface: :sidewalk } }

// ## Staff

pub fn coordinator() -> TestClient { invited("cora", :coordinator).0 }
pub fn crew() -> TestClient { invited("dan", :crew).0 }

// ## Reading a request

pub fn summary(person: TestClient, id: Int) -> Summary {
  person.send(Server.requests.details(id)).summary
}

// The answer to "when?" that they read.
pub fn headline(person: TestClient, id: Int) -> Text { wording.headline(summary(person, id)) }

// What the request's history says, with the oldest first.
pub fn events(person: TestClient, id: Int) -> List<Text> {
  person.send(Server.requests.details(id)).history.map(it => it.text)
}

pub fn hazard_marks(person: TestClient, id: Int) -> List<(Text, Day)> {
  person.send(Server.requests.details(id)).hazard_marks.map(it => (it.name, it.day))
}

// ## Reporting, and acting on a request

pub fn report(resident: TestClient, spot: Spot, is_hazardous: Bool = false) -> Int {
  resident.send(Server.reports.add(spot, is_hazardous, "A gravel patch", "555-0100"))
}

// Logs a call from Mr. Okafor.
pub fn log_call(person: TestClient, spot: Spot, called_on: Day, is_hazardous: Bool = false) -> Int {
  person.send(
    Server.reports.add_for_caller(spot, is_hazardous, "", "", "Mr. Okafor", days.date(called_on))
  )
}

// If the spot already has an open request, this merges the two.
pub fn correct_to(person: TestClient, id: Int, spot: Spot) {
  _ = person.send(Server.reports.correct_address(id, Edit.of(summary(person, id).spot, spot)))
}

pub fn call_for(action: Action, seen: Seen<Summary>, follow_up: Note? = none) -> ExportCall<()> {
  match action {
    :book => Server.scheduling.book(seen, date("03-01"), "")
    :cancel_booking => Server.scheduling.cancel(seen, "Frost")
    :trade => Server.trades.trade(seen, seen)  // trades.tests tries it with a second request.
    :restore => Server.decisions.restore(seen, "")
    :decline => Server.decisions.decline(seen, "Not ours")
    :withdraw => Server.decisions.withdraw(seen)
    :reopen => Server.decisions.reopen(seen, follow_up)
    :mark_hazard => Server.decisions.mark_hazard(seen, follow_up)
    :clear_hazard => Server.decisions.clear_hazard(seen, "It's level")
  }
}

pub fn act(person: TestClient, id: Int, action: Action, follow_up: Note? = none) {
  person.send(call_for(action, Seen.of(summary(person, id)), follow_up: follow_up))
}

// ## Digs

// A dig past numbers 10 to 20, with the street spelled differently from `on_elm`.
pub fn elm_dig(start: Str, end: Str) -> DigForm {
  DigForm {
    stretch: Stretch { street: "Elm St.", first_house: 10, last_house: 20, side: :both },
    work: :water_main,
    starts_on: date(start),
    ends_on: date(end),
    crew: "Crew A",
    notes: "Gate code 4471",
  }
}

// Lists an `elm_dig`, and returns its number.
pub fn list_dig(person: TestClient, start: Str, end: Str) -> Int {
  person.send(Server.digs.add(elm_dig(start, end)))
}

pub fn cancel_dig(person: TestClient, id: Int, was_ground_broken: Bool? = none) {
  person.send(Server.digs.cancel(Seen.of(person.send(Server.digs.one(id))), was_ground_broken))
}

// ## Bookings

// Books from a screen that's up to date.
pub fn book_for(person: TestClient, id: Int, month_and_day: Str, note: Str = "") {
  person.send(Server.scheduling.book(Seen.of(summary(person, id)), date(month_and_day), note))
}

pub fn trade_days(person: TestClient, id: Int, other_id: Int) {
  person.send(Server.trades.trade(Seen.of(summary(person, id)), Seen.of(summary(person, other_id))))
}

// The rows of the plan for all streets.
pub fn plan_rows(person: TestClient, unticked: [Int] = []) -> List<Choice> {
  proposals = person.send(Server.planning.propose("")).plan.proposals
  proposals.filter(it => not unticked.has(it.request.id)).map(it => it.choice())
}

pub fn save_rows(person: TestClient, choices: List<Choice>) {
  person.send(Server.planning.save(choices))
}

// ## Settings

// Saves the Settings form with the changes that `make_edit` makes.
pub fn change_waits(person: TestClient, make_edit: fn(edit Settings)) {
  saved = person.send(Server.waits.current())
  var typed = copy saved
  make_edit(edit typed)
  _ = person.send(Server.waits.change(Edit.of(saved, typed)))
}

pub fn limit_sidewalks(person: TestClient, sidewalk: DailyLimit?) {
  saved = person.send(Server.capacity.daily_limits())
  _ = person.send(Server.capacity.set_limits(Edit.of(saved, Limits { ..saved, sidewalk })))
}

// Returns the pause's number.
pub fn pause(
  person: TestClient,
  first: Str,
  last: Str,
  reason: Reason = "Frost",
  surfaces: List<Surface> = [:sidewalk],
) -> Int {
  person.send(Server.capacity.add_pause(date(first), date(last), surfaces, reason))
}
