// What a resident is told about their request.
import ../../share/days
import ../../share/holds { DigDates, Hold }
import ../../share/progress { Summary }

// The answer to "when?".
pub fn headline(request: Summary) -> Text {
  match request.stage() {
    :held | :settling => "{days.long(request.earliest())} at the earliest"
    :ready => "As soon as we can book it"
  }
}

// The answer to "why?".
pub fn reason(request: Summary) -> Text {
  if request.facts.is_hazardous {
    return "This is marked as a hazard, so it doesn't wait for any dig."
  }

  if request.current_hold() is some(hold) { return hold_reason(request, hold) }
  if request.facts.hold()?.is_cut_short == true {
    return "The longest wait is over, so no dig can hold this up any more."
  }

  "No dig is holding this up."
}

fn hold_reason(request: Summary, hold: Hold) -> Text {
  dig = "{hold.dig.work.label} at this address {timing(hold.dig, request.today)}."
  settling = request.facts.settling_days.with_noun("day", "days")
  if hold.is_cut_short {
    "{dig} The ground won't have settled in time, but we never hold a repair for more than {request.facts.max_wait} days from its first report."
  } else if request.facts.settling_days == 0 {
    "{dig} A repair made sooner would be dug up again."
  } else if hold.dig.end < request.today {
    "{dig} The soil needs {settling} to settle, or the repair would sink."
  } else {
    "{dig} A repair made sooner would be dug up again, and afterward the soil needs {settling} to settle."
  }
}

fn timing(dig: DigDates, today: days.Day) -> Text {
  if dig.end < today { return "ended on {days.short(dig.end)}" }
  if dig.start <= today { return "is under way until {days.short(dig.end)}" }
  "is planned for {days.span(dig.start, dig.end)}"
}
