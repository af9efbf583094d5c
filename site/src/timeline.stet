// Draws a request's wait against the digs at its address.
import ../../share/days { Day }
import ../../share/holds { DigDates }
import ../../share/progress { Summary }

// The drawing runs from the start of the day `first` for `length` days.
data Scale { first: Int, length: Int }

// Room is left after the deadline, but a dig that's far beyond it is left off.
fn Scale.new(request: Summary) -> Scale {
  first = request.facts.reported_on
  last = max(request.facts.deadline(), max(request.today, repair_day(request)))
  Scale { first, length: (last + 1 - first) * 9 / 8 }
}

// Returns how far across the drawing a day starts, as a percentage.
fn Scale.at(self, day: Int) -> F64 { F64((day - @first).clamp(0, @length)) * 100.0 / F64(@length) }

fn repair_day(request: Summary) -> Day { request.booking?.day else request.earliest() }

pub view Timeline(request: Summary) {
  live scale = Scale(request)
  live deadline = request.facts.deadline()
  live repair = repair_day(request)

  <div class="card stack">
    <h2>"How the date adds up"</h2>
    <div class="timeline">
      <Lane title="Longest wait" dates={days.span(request.facts.reported_on, @deadline)}>
        <Bar kind="allowed" scale={@scale} first={request.facts.reported_on} last={@deadline}/>
        <Bar
          kind="waited"
          scale={@scale}
          first={request.facts.reported_on}
          last={request.today - 1}
        />
      </Lane>
      for dig in request.facts.digs.sorted_by(it => it.start) {
        <DigLane request={request} dig={dig} scale={@scale}/>
      }
      <Lane
        title={if request.booking is none { "Earliest repair" } else { "Booked repair" }}
        dates={days.medium(@repair)}
      >
        <span
          class="pin"
          class.firm={request.stage() is :booked}
          style.left="{@scale.at(@repair)}%"
        ></span>
      </Lane>
      <div class="guides" aria-hidden="true">
        <span class="today" style.left="{@scale.at(request.today)}%"><small>"Today"</small></span>
        <span class="deadline" style.left="{@scale.at(@deadline + 1)}%">
          <small>"Deadline"</small>
        </span>
      </div>
    </div>
    if not request.facts.digs.is_empty() {
      <div class="row legend">
        <small><i class="waited"></i>"Waited so far"</small>
        <small><i class="digging"></i>"Digging"</small>
        <small><i class="settling"></i>"Soil settling"</small>
      </div>
    }
  </div>
}

view DigLane(request: Summary, dig: DigDates, scale: Scale) {
  <Lane title={dig.work.label} dates={days.span(dig.start, dig.end)}>
    if dig.start > request.facts.deadline() {
      <small class="aside">"Too far off to wait for"</small>
    }
    <Bar
      kind="settling"
      scale={scale}
      first={dig.end + 1}
      last={request.facts.settled_on(dig) - 1}
    />
    <Bar kind="digging" scale={scale} first={dig.start} last={dig.end}/>
  </Lane>
}

view Lane(title: Str, dates: Str, children: view()) {
  <div class="lane">
    <div class="lane-label"><strong>{title}</strong><small>{dates}</small></div>
    <div class="track">children()</div>
  </div>
}

view Bar(kind: Literal, scale: Scale, first: Int, last: Int) {
  (left, right) = (scale.at(first), scale.at(last + 1))

  if right > left {
    <span class="bar {kind}" style.left="{left}%" style.width="{right - left}%"></span>
  }
}
