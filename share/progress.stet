// Where a request stands.
import ./bookings { Booking, Doubt }
import ./days { Day }
import ./holds { Facts, Hold }
import ./pauses { Pause }
import ./places { Spot }

pub type Outcome = restored | declined | withdrawn | merged
pub data Closing { outcome: Outcome, day: Day, note: Text }

// After this, a patch in the same place is more likely to be a new one.
const days_to_reopen = 60

pub fn Closing.is_recent(self, today: Day) -> Bool { today <= @day + days_to_reopen }

// A request as it's shown, with nothing about who reported it. Each decision sends this back, and
// is refused if any of it has changed. `revision` catches a change that has since been undone.
// `pauses` has only those that put its booking in doubt, so no other pause stops a decision.
pub data Summary {
  key id: Int,
  revision: Int,
  spot: Spot,
  facts: Facts,
  booking: Booking?,
  pauses: List<Pause>,
  closing: Closing?,
  today: Day,
}

pub fn Summary.doubt(self) -> Doubt? { (try @booking).doubt(@facts, @pauses) }
pub fn Summary.earliest(self) -> Day { @facts.earliest(@today) }

// What the coordinator has written to the resident.
pub fn Summary.note(self) -> Text { @closing?.note else @booking?.note else "" }

pub fn Summary.current_hold(self) -> Hold? {
  hold = try @facts.hold()
  if hold.until > @today { hold } else { none }
}

pub fn Summary.is_overdue(self) -> Bool { @closing is none and @today > @facts.deadline() }
pub fn Summary.is_booked_day_here(self) -> Bool { @booking is some(it) and it.day <= @today }

pub table Stage | label: Str {
  ready         | "Ready to book"
  held          | "Waiting for a dig"
  settling      | "Soil settling"
  booked        | "Booked"
  to_confirm    | "To confirm again"
  date_passed   | "Date passed"
  restored      | "Restored"
  declined      | "Closed without repair"
  withdrawn     | "Withdrawn"
  merged        | "Merged"
}

pub table Outcome.stage(self) -> Stage {
  :restored  => :restored
  :declined  => :declined
  :withdrawn => :withdrawn
  :merged    => :merged
}

pub fn Summary.stage(self) -> Stage {
  claim (result is :booked)
    == (@closing is none
      and @booking is some(booking)
      and booking.day >= @today
      and booking.doubt(@facts, @pauses) is none)

  if @closing is some(closing) { return closing.outcome.stage() }
  if @booking is some(booking) {
    if booking.day < @today { return :date_passed }
    return if @doubt() is none { :booked } else { :to_confirm }
  }

  hold = @current_hold() else return :ready
  if hold.dig.end < @today { :settling } else { :held }
}

// A repair that's held right up to its deadline has to be booked ahead, or it would miss that.
const days_of_warning = 14

pub fn Summary.needs_coordinator(self) -> Bool {
  claim if @closing is none and @booking is none and @today + 14 >= @facts.deadline() { result }
  claim if @closing is none and @doubt() is not none { result }

  match @stage() {
    :ready | :to_confirm | :date_passed => true
    :held | :settling => @facts.deadline() - @today <= days_of_warning
    else => false
  }
}
