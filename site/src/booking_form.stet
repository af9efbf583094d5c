// What a coordinator books from: the form, and the crews' own account of each dig.
import calls
import ../../share/bookings
import ../../share/days { Day }
import ../../share/progress { Summary }
import ../../src/digs { ListedDig }
import ../../src/scheduling
import ./layout { Field }

pub view BookingForm(request: Summary, first_free_day: Day) {
  // If a dig appears while this is open, the next press is stopped, since it may not have been
  // read.
  live decision = calls.deciding_on(request)
  live suggested = suggested_day(request, first_free_day)
  live deadline = request.facts.deadline()
  live verb = if request.stage() is :to_confirm {
    "Confirm booking"
  } else if request.booking is none {
    "Book repair"
  } else {
    "Move booking"
  }

  // Limits, pauses and other bookings move the suggestion without stopping a press, so the field
  // takes it up only when the request itself changes.
  var default_day = suggested_day(request, first_free_day)

  task take_up_suggestion {
    restart on Summary { ..request, pauses: [] }

    @default_day = @suggested
  }

  <form
    class="card"
    on.submit={
      await Server.scheduling.book(@decision.seen, form)
      form.reset()
    }
  >
    <h2>"Schedule"</h2>
    if advice(request, @default_day, first_free_day) is some(text) {
      <p class="alert warning advice">{text}</p>
    }
    if request.today <= @deadline < @suggested and @suggested != request.booking?.day {
      <p class="alert warning advice">
        "No weekday is free by the deadline, but {days.short(@deadline)} itself can still be booked."
      </p>
    }
    <Field
      label="Day of the repair"
      name="date"
      type="date"
      value={days.date(@default_day)}
      required
    />
    <div>
      <label>
        "Note for the resident" <textarea name="note" value={request.note()}></textarea>
      </label>
      <small>"Anyone who reports this patch can read it."</small>
    </div>
    if request.facts.is_hazardous {
      <small class="reason-needed">{hazard_hint(request)}</small>
    }
    <small class="reason-needed">
      "A day after the deadline, {days.short(@deadline)}, needs a reason."
    </small>
    <button class="primary">{@verb}</button>
  </form>
}

// Suggests the booked day if it still suits, and otherwise the first free weekday.
fn suggested_day(request: Summary, first_free_day: Day) -> Day {
  wants_sooner = request.doubt() is some(:now_hazardous | :due_sooner)
  if request.booking is some(booking) and booking.day >= request.earliest() and not wants_sooner {
    if request.pauses.is_empty() or booking.day == request.facts.deadline() { return booking.day }
  }

  if request.facts.is_hazardous { request.today } else { first_free_day }
}

fn hazard_hint(request: Summary) -> Text {
  last_day = bookings.last_prompt_day(request.today)
  rule = "This is a hazard, so a day after {days.short(last_day)} needs a reason."
  booking = request.booking else return rule
  if booking.note.is_blank() { return rule }
  if not booking.explains_hazard_until(last_day + 1) { return "{rule} Its old note doesn't count." }
  "{rule} Its old note counts only up to {days.short(booking.day)}."
}

fn advice(request: Summary, default_day: Day, first_free_day: Day) -> Text? {
  (facts, earliest) = (request.facts, request.earliest())
  if request.stage() is :to_confirm
      and request.booking is some(booking)
      and booking.day < earliest {
    return "{days.short(booking.day)} is now too soon. The earliest day is {days.short(earliest)}."
  }

  if facts.digs.any(dig => facts.settled_on(dig) > default_day) {
    return "A dig here won't have settled by {days.short(default_day)}, but it doesn't hold this repair. Talk to its crew."
  }

  if request.stage() is :booked
      and request.booking is some(booking)
      and booking.basis.earliest(request.today) > earliest
      and first_free_day < booking.day {
    return "The wait for digs has shortened, so this could move up to {days.short(first_free_day)}."
  }

  if request.is_overdue() {
    "The deadline has passed, so a booking needs a note for the resident."
  } else {
    none
  }
}

pub view CrewNotes(nearby: List<ListedDig>) {
  <div class="card stack">
    <div class="row"><h2>"From the crews"</h2><span class="badge">"Staff only"</span></div>
    for dig in nearby {
      plan = dig.plan
      <div class="entry">
        <a href="/digs/{dig.id}">"{plan.work.label} at {plan.stretch.address()}"</a>
        <p class="muted">
          "{plan.crew} · {days.span(plan.starts_on.day_number(), plan.ends_on.day_number())}"
        </p>
        if not plan.notes.is_blank() { <p class="written">{plan.notes}</p> }
      </div>
    }
  </div>
}
