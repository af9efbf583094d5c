// A day on the utility's calendar is kept as a number, so that waits are plain sums.
import time

// Counted from January 1, 1970, which was a Thursday.
pub type Day = time.DayNumber

const weekday_names: [Str; 7] = ["Mon", "Tue", "Wed", "Thu", "Fri", "Sat", "Sun"]

pub fn date(day: Day) -> time.Date { time.Date.from_day_number(day) }

// This is 0 on a Monday, and 6 on a Sunday.
pub fn since_monday(day: Int) -> Int { (day + 3).floor_mod(7) }

// Returns the day itself, unless it's on a weekend.
pub fn next_weekday(day: Day) -> Day {
  if since_monday(day) > 4 { day + 7 - since_monday(day) } else { day }
}

pub fn weekday(day: Day) -> Text { weekday_names[since_monday(day)] }
pub fn month(day: Day) -> Text { time.month_names[date(day).month - 1].first_bytes(3) }
pub fn short(day: Day) -> Text { "{month(day)} {date(day).day}" }
pub fn medium(day: Day) -> Text { "{short(day)}, {date(day).year}" }
pub fn long(day: Day) -> Text { "{weekday(day)}, {medium(day)}" }

pub fn span(first: Day, last: Day) -> Text {
  if first == last { return medium(first) }
  start = if date(first).year == date(last).year { short(first) } else { medium(first) }
  "{start} – {medium(last)}"
}

expect [1, 2, 3, 4].map(day => next_weekday(day)) == [1, 4, 4, 4]
expect span(0, 0) == "Jan 1, 1970"
expect span(364, 365) == "Dec 31, 1970 – Jan 1, 1971"
expect long(0) == "Thu, Jan 1, 1970"
expect long(20_878) == "Mon, Mar 1, 2027"
