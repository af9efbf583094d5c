// What a resident is told about their request, on the page and by mail.
import ./bookings { Doubt }
import ./days { Day }
import ./holds { DigDates, Hold }
import ./pauses { Pause }
import ./places { Surface }
import ./progress { Closing, Summary }

// The answer to "when?".
pub fn headline(request: Summary) -> Text {
  claim if is_unbooked(request) {
    earliest = request.facts.earliest(request.today)
    if earliest > request.today {
      result == "{days.long(earliest)} at the earliest"
    } else {
      result == "As soon as we can book it"
    }
  }

  // A bare date is only ever that of a firm booking.
  claim if request.closing is none and request.booking is some(booking) {
    if booking.day < request.today {
      result == "It was booked for {days.long(booking.day)}"
    } else if booking.doubt(request.facts, request.pauses) is none {
      result == days.long(booking.day) and booking.day >= request.facts.earliest(request.today)
    } else {
      result == "{days.long(booking.day)} is being checked again"
    }
  }

  day = days.long(request.booking?.day else request.earliest())
  match request.stage() {
    :held | :settling => "{day} at the earliest"
    :booked => day
    :to_confirm => "{day} is being checked again"
    :date_passed => "It was booked for {day}"
    :restored => "The {request.spot.surface.name} is back"
    :declined | :withdrawn => "No repair is planned"
    :merged => "This has joined another request"
    :ready => "As soon as we can book it"
  }
}

const hazards_dont_wait = "This is marked as a hazard, so it doesn't wait for any dig."
const wait_is_over = "The longest wait is over, so no dig can hold this up any more."
const nothing_holds = "No dig is holding this up."

// The answer to "why?".
pub fn reason(request: Summary) -> Text {
  // A wait is put down to the very dig that sets the earliest day.
  claim if is_unbooked(request) and request.facts.earliest(request.today) > request.today {
    any dig in request.facts.digs {
      sets_earliest_day(request, dig) and result.starts_with(describe(dig, request.today))
    }
  }

  // If it could be done today, no dig is blamed.
  claim if is_unbooked(request) and request.facts.earliest(request.today) == request.today {
    if request.facts.is_hazardous {
      result == hazards_dont_wait
    } else {
      result == nothing_holds
        or (result == wait_is_over and request.today >= request.facts.deadline())
    }
  }

  // The digs, the maximum wait and a hazard mark only explain a day up to the deadline, so none is
  // given as the reason for a later one.
  claim if request.stage() is :booked and request.booking is some(booking) {
    deadline = request.facts.deadline()
    booking.day <= deadline or result == "This is after its deadline of {days.medium(deadline)}."
  }

  // Nor is a repair that's on time ever called late.
  claim if request.stage() is :booked and request.booking is some(booking) {
    booking.day > request.facts.deadline()
      or result == hazards_dont_wait
      or result == wait_is_over
      or result == nothing_holds
      or any dig in request.facts.digs { result.starts_with(describe(dig, request.today)) }
  }

  if request.closing is some(closing) { return closing_reason(closing) }
  if request.stage() is :date_passed {
    return "We're checking whether the work was done. If it wasn't, you'll get a new date."
  }

  if request.doubt() is some(doubt) {
    notices = request.pauses.map(pause => pause_notice(pause, request.spot.surface))
    return ([doubt_reason(doubt, request.today)] + notices).join(" ")
  }

  if request.booking is some(booking) and booking.day > request.facts.deadline() {
    return "This is after its deadline of {days.medium(request.facts.deadline())}."
  }

  if request.facts.is_hazardous { return hazards_dont_wait }
  if request.current_hold() is some(hold) { return hold_reason(request, hold) }
  if request.facts.hold()?.is_cut_short == true { wait_is_over } else { nothing_holds }
}

spec fn is_unbooked(request: Summary) -> Bool {
  request.closing is none and request.booking is none
}

spec fn sets_earliest_day(request: Summary, dig: DigDates) -> Bool {
  facts = request.facts
  dig.start <= facts.deadline()
    and facts.earliest(request.today) == min(dig.end + facts.settling_days + 1, facts.deadline())
}

fn closing_reason(closing: Closing) -> Text {
  day = days.medium(closing.day)
  match closing.outcome {
    :restored => "The repair was marked as done on {day}."
    :declined => "We closed this request on {day}."
    :withdrawn => "The report was withdrawn on {day}."
    :merged => "The two were merged on {day}."
  }
}

fn doubt_reason(doubt: Doubt, today: Day) -> Text {
  match doubt {
    :new_dig(dig) =>
      "{describe(dig, today)} We learned that after booking, so the date has to be confirmed again."
    :now_hazardous =>
      "This has been marked as a hazard since we booked it, so we're looking for an earlier date."
    :held_longer =>
      "The repair now has to wait longer for a dig and its settling, so it needs a new date."
    :due_sooner => "Its deadline is now earlier, so we're looking for an earlier date."
    :paused => "That day falls in a pause, so the date has to be confirmed again."
  }
}

pub fn pause_notice(pause: Pause, surface: Surface) -> Text {
  "{surface.label} repairs are paused for {days.span(pause.first, pause.last)} ({pause.reason})."
}

fn hold_reason(request: Summary, hold: Hold) -> Text {
  dig = describe(hold.dig, request.today)
  settling = request.facts.settling_days.with_noun("day", "days")
  if hold.is_cut_short {
    "{dig} The ground won't have settled in time, but we never hold a repair for more than {request.facts.max_wait} days from its first report."
  } else if request.facts.settling_days == 0 {
    "{dig} A repair made sooner would be dug up again."
  } else if hold.dig.end < request.today {
    "{dig} The soil needs {settling} to settle, or the repair would sink."
  } else {
    "{dig} A repair made sooner would be dug up again, and afterward the soil needs {settling} to settle."
  }
}

fn describe(dig: DigDates, today: Day) -> Text {
  "{dig.work.label} at this address {timing(dig, today)}."
}

fn timing(dig: DigDates, today: Day) -> Text {
  if dig.end < today { return "ended on {days.short(dig.end)}" }
  if dig.start <= today { return "is under way until {days.short(dig.end)}" }
  "is planned for {days.span(dig.start, dig.end)}"
}
