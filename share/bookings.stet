// Which days a repair may be booked for, and when a booking has to be confirmed again.
import ./days { Day }
import ./holds { DigDates, Facts }
import ./pauses { Pause }

// `basis` is what the coordinator was shown when they confirmed it, and `note` is for the resident.
// `known_pauses` has the id of each pause that was on its day by then, for any surface.
pub data Booking { day: Day, basis: Facts, note: Text, known_pauses: List<Int> = [] }

// ## Which days may be booked

// The last day that a hazard can be booked for without a reason.
pub fn last_prompt_day(today: Day) -> Int { today + 7 }

fn keeps_hazard_waiting(facts: Facts, today: Day, day: Day) -> Bool {
  facts.is_hazardous and day > last_prompt_day(today)
}

pub type DayProblem = passed | held | too_far_off | unexplained | hazard_unexplained

// A day beyond this is taken for a mistyped year.
const max_days_ahead = 730

// Any note that isn't blank passes for a reason here. `carried_note_problem` looks at an old one.
pub fn day_problem(facts: Facts, today: Day, day: Day, note: Str) -> DayProblem? {
  spec lacks_reason = facts.is_hazardous and day > today + 7 and note.is_blank()
  claim if lacks_reason { result is not none }

  // Whatever the digs are, some day can be booked that's within the maximum wait, until that ends.
  claim if today <= facts.deadline() and day == facts.deadline() { result is none or lacks_reason }
  claim if facts.earliest(today) <= day <= min(facts.deadline(), today + 730) {
    result is none or lacks_reason
  }

  claim if result is none { day >= facts.earliest(today) }
  claim if facts.is_hazardous { result is not some(:held) }

  if day < facts.earliest(today) {
    return if day < today { :passed } else { :held }
  }

  if day > facts.deadline() {
    if day > today + max_days_ahead { return :too_far_off }
    if note.is_blank() { return :unexplained }
  }

  if keeps_hazard_waiting(facts, today, day) and note.is_blank() {
    :hazard_unexplained
  } else {
    none
  }
}

// The form, a plan and a trade all carry this booking's note over to the one that replaces it. That
// is a reason for a wait only if it was written for such a wait.
pub fn Booking.carried_note_problem(
  self,
  facts: Facts,
  today: Day,
  day: Day,
  note: Str,
) -> DayProblem? {
  if note != @note { return none }
  if day > facts.deadline() and @day <= @basis.deadline() { return :unexplained }
  if keeps_hazard_waiting(facts, today, day) and not @explains_hazard_until(day) {
    return :hazard_unexplained
  }

  none
}

// Whether its note, carried over, can be the reason that a hazard waits until `day`.
pub fn Booking.explains_hazard_until(self, day: Int) -> Bool { @basis.is_hazardous and day <= @day }

// ## When a booking is in doubt

// Whether a pause of its surface puts it in doubt.
pub fn Booking.yields_to(self, pause: Pause, facts: Facts) -> Bool {
  overrode_it = @day == @basis.deadline() and @known_pauses.has(pause.id)
  pause.has_day(@day) and not facts.is_hazardous and not overrode_it
}

pub type Doubt = new_dig(DigDates) | now_hazardous | held_longer | due_sooner | paused

// Returns why the booking isn't firm, given the facts and its surface's pauses as they are now.
// It's worked out whenever it's shown, so no change to a dig or a pause has to remember to flag a
// booking.
pub fn Booking.doubt(self, facts: Facts, pauses: [Pause]) -> Doubt? {
  claim if result is none {
    every dig in facts.digs {
      dig.end + @basis.settling_days < @basis.reported_on or any seen in @basis.digs {
        seen.id == dig.id and seen.start <= dig.start and dig.end <= seen.end
      }
    }
  }

  // No firm booking is due to be dug up or to sink, where waiting would have been allowed.
  claim if result is none and not facts.is_hazardous and @day < facts.deadline() {
    every dig in facts.digs {
      dig.start > facts.deadline() or dig.end + facts.settling_days < @day
    }
  }

  // A date that was chosen around digs doesn't go on holding a hazard.
  claim if result is none and facts.is_hazardous { @basis.is_hazardous }

  // It's only firm past the deadline if it was booked past one, and so came with a reason.
  claim if result is none and @day > facts.deadline() { @day > @basis.deadline() }

  // It's only firm on a paused day as a hazard, or if its deadline was confirmed during that pause.
  claim if result is none and not facts.is_hazardous {
    every pause in pauses {
      not (pause.first <= @day <= pause.last)
        or (@day == @basis.deadline() and @known_pauses.has(pause.id))
    }
  }

  claim if facts.is_hazardous { result is not some(:paused) }

  // Nothing is doubted without a cause.
  claim if facts == @basis and pauses.is_empty() and facts.earliest(@day) == @day { result is none }
  claim match result {
    none => true
    some(:new_dig(dig)) => facts.digs.has(dig)
      and dig.end + @basis.settling_days >= @basis.reported_on
      and not @basis.digs.any(it => it.id == dig.id and it.start <= dig.start and dig.end <= it.end)
    some(:held_longer) => not facts.is_hazardous
      and @day < facts.deadline()
      and any dig in facts.digs {
        dig.start <= facts.deadline() and dig.end + facts.settling_days >= @day
      }
    some(:now_hazardous) => facts.is_hazardous and not @basis.is_hazardous
    some(:due_sooner) => facts.deadline() < @day and facts.deadline() < @basis.deadline()
    some(:paused) => any pause in pauses { pause.first <= @day <= pause.last }
  }

  if facts.is_hazardous and not @basis.is_hazardous { return :now_hazardous }
  if facts.digs.first_where(dig => not @allowed_for(dig)) is some(dig) { return :new_dig(dig) }
  if facts.earliest(@day) > @day { return :held_longer }
  if facts.deadline() < min(@day, @basis.deadline()) { return :due_sooner }
  if pauses.any(pause => @yields_to(pause, facts)) { :paused } else { none }
}

// A booking whose day was accepted is firm, and stays so while its digs are only shortened or
// canceled, and no pause is against it.
pub proof fn stays_firm(booking: Booking, booked_on: Day, digs: List<DigDates>, pauses: [Pause]) {
  require day_problem(booking.basis, booked_on, booking.day, booking.note) is none
  require every dig in digs {
    any seen in booking.basis.digs {
      seen.id == dig.id and seen.start <= dig.start and dig.end <= seen.end
    }
  }

  require every pause in pauses { not booking.yields_to(pause, booking.basis) }

  claim booking.doubt(Facts { ..booking.basis, digs }, pauses) is none
}

// A dig that has only become shorter is no news. Nor is one that the basis leaves out, for having
// settled before its first report.
pub fn Booking.allowed_for(self, dig: DigDates) -> Bool {
  @basis.settled_on(dig) <= @basis.reported_on
    or @basis.digs.any(
      seen => seen.id == dig.id and seen.start <= dig.start and dig.end <= seen.end
    )
}

// Whether it shows as "Booked".
pub fn Booking.is_firm(self, facts: Facts, pauses: [Pause], today: Day) -> Bool {
  @day >= today and @doubt(facts, pauses) is none
}
