// How long a repair waits for digs, and why.
import ./days { Day }

pub type MaxWait = Int where 7 <= it <= 365, "Enter from 7 to 365 days."
pub type SettlingDays = Int where 0 <= it <= 180, "Enter from 0 to 180 days."

pub table Work | label: Str {
  water_main   | "Water main work"
  service_line | "Service line work"
  valve        | "Valve work"
  hydrant      | "Hydrant work"
  sewer        | "Sewer work"
}

// All that a resident may know of a dig. `end` is its last day.
pub data DigDates { key id: Int, work: Work, start: Day, end: Day }

// All that a request's date depends on. `digs` has those at its address.
pub data Facts {
  reported_on: Day,
  max_wait: MaxWait,
  settling_days: SettlingDays,
  is_hazardous: Bool,
  digs: List<DigDates>,
}

// A request waits for `dig` until the day `until`, when the repair can be made. `is_cut_short` says
// that its deadline comes before the soil has settled.
pub data Hold { dig: DigDates, until: Day, is_cut_short: Bool }

// The end of the maximum wait. One that falls on a weekend moves back to Friday, or else a request
// that's held to the last would in effect wait until Monday.
pub fn Facts.deadline(self) -> Day {
  claim @reported_on + @max_wait - 2 <= result <= @reported_on + @max_wait
  claim days.since_monday(result) <= 4
  claim if days.since_monday(Day.of(@reported_on + @max_wait) else 0) <= 4 {
    result == @reported_on + @max_wait
  }

  last_day: Day = @reported_on + @max_wait
  last_day - max(0, days.since_monday(last_day) - 4)
}

// The first day on which the ground is fit to repair. Settling starts the day after the dig ends.
pub fn Facts.settled_on(self, dig: DigDates) -> Int { dig.end + @settling_days + 1 }

// Waiting for a dig that starts after the deadline would gain nothing.
pub fn Facts.waits_for(self, dig: DigDates) -> Bool {
  not @is_hazardous and dig.start <= @deadline()
}

// Returns the wait for the dig that ends last, even if that wait is over.
pub fn Facts.hold(self) -> Hold? {
  dig = try @digs.filter(it => @waits_for(it)).max_by(it => it.end)
  settled = @settled_on(dig)
  Hold { dig, until: min(settled, @deadline()), is_cut_short: settled > @deadline() }
}

// The earliest sensible day for the repair.
pub fn Facts.earliest(self, today: Day) -> Day {
  // It comes after each dig that starts in time and its settling, unless the deadline comes first.
  claim every dig in @digs {
    @is_hazardous
      or dig.start > @deadline()
      or result > dig.end + @settling_days
      or result >= @deadline()
  }

  // Digs never push it past the maximum wait, and a hazard is never held.
  claim today <= result <= max(today, @reported_on + @max_wait)
  claim if @is_hazardous { result == today }

  // Nobody waits for nothing: the day before, some dig that starts in time hadn't yet settled.
  claim result == today or any dig in @digs {
    dig.start <= @deadline() and result - 1 <= dig.end + @settling_days
  }

  max(today, @hold()?.until else today)
}
