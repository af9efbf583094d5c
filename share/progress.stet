// Where a request stands.
import ./bookings { Booking, Doubt }
import ./days { Day }
import ./holds { Facts, Hold }
import ./places { Spot }

// A request as it's shown, with nothing about who reported it. Each decision sends this back, and
// is refused if any of it has changed. `revision` catches a change that has since been undone.
pub data Summary {
  key id: Int,
  revision: Int,
  spot: Spot,
  facts: Facts,
  booking: Booking?,
  today: Day,
}

pub fn Summary.doubt(self) -> Doubt? { (try @booking).doubt(@facts) }
pub fn Summary.earliest(self) -> Day { @facts.earliest(@today) }

pub fn Summary.current_hold(self) -> Hold? {
  hold = try @facts.hold()
  if hold.until > @today { hold } else { none }
}

pub fn Summary.is_overdue(self) -> Bool { @today > @facts.deadline() }

pub table Stage | label: Str {
  ready         | "Ready to book"
  held          | "Waiting for a dig"
  settling      | "Soil settling"
  booked        | "Booked"
  to_confirm    | "To confirm again"
  date_passed   | "Date passed"
}

pub fn Summary.stage(self) -> Stage {
  claim if result is :booked { @booking is some(booking) and booking.doubt(@facts) is none }

  if @booking is some(booking) {
    if booking.day < @today { return :date_passed }
    return if @doubt() is none { :booked } else { :to_confirm }
  }

  hold = @current_hold() else return :ready
  if hold.dig.end < @today { :settling } else { :held }
}
