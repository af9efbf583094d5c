// One request: when it will be restored, why, and what has happened so far.
import router
import ../../share/days
import ../../share/wording
import ../../src/records { Event }
import ../../src/requests { ShownMark, ShownReport }
import ./badges { Badges }
import ./booking_form { BookingForm, CrewNotes }
import ./layout { Shell }
import ./request_actions { RequestActions }
import ./timeline { Timeline }

view RequestScreen(id: Int) at "/requests/{id}" in Shell {
  live details = await Server.requests.details(id)
  live request = @details.summary

  // If this one was merged away, a resident is sent the request that it joined.
  task follow_merge {
    run while @request.id != id

    router.replace("/requests/{@request.id}")
  }

  <title>{@request.spot.title()}</title>
  <header>
    <hgroup>
      <h1>{@request.spot.title()}</h1>
      <p>
        "Request {@request.id}, first reported {days.medium(@request.facts.reported_on)}"
        if @details.offered.has(:book) {
          " · " <a href="/requests/{id}/address">"Correct the address"</a>
        }
      </p>
    </hgroup>
    <RequestActions
      request={@request}
      offered={@details.offered}
      has_reported={@details.has_reported}
    />
  </header>
  <div class="with-aside">
    <div class="stack">
      <div class="card stack answer answer-{@request.stage().name}">
        <Badges request={@request}/>
        <p class="headline">{wording.headline(@request)}</p>
        <p class="reason">{wording.reason(@request)}</p>
        for pause in @details.pauses_ahead {
          <p class="reason written">{wording.pause_notice(pause, @request.spot.surface)}</p>
        }
        note = @request.note()
        if not note.is_blank() {
          <blockquote class="written">{note}</blockquote>
        }
      </div>
      if @request.closing is none { <Timeline request={@request}/> }
      if not @details.digs.is_empty() { <CrewNotes nearby={@details.digs}/> }
      <History events={@details.history}/>
    </div>
    <div class="stack">
      if @details.first_free_day is some(day) {
        <BookingForm key={@request.id} request={@request} first_free_day={day}/>
      }
      if not @details.hazard_marks.is_empty() { <HazardMarks marks={@details.hazard_marks}/> }
      <Reports reports={@details.reports}/>
    </div>
  </div>
}

view History(events: List<Event>) {
  <div class="card stack">
    <h2>"History"</h2>
    <ol class="history">
      for i, entry in events.reversed() key i {
        <li>
          <span class="muted">{days.medium(entry.day)}</span>
          <div>
            <p class="event">{entry.text}</p>
            if not entry.note.is_blank() { <p class="muted written">{entry.note}</p> }
          </div>
        </li>
      }
    </ol>
  </div>
}

view HazardMarks(marks: List<ShownMark>) {
  <div class="card stack hazard-marks">
    <div class="row">
      <h2>"Marked as a hazard by"</h2><span class="badge">"Coordinators only"</span>
    </div>
    for i, mark in marks key i {
      <div class="entry">
        <strong>{mark.name}</strong><p class="muted">{days.medium(mark.day)}</p>
      </div>
    }
  </div>
}

view Reports(reports: List<ShownReport>) {
  <div class="card stack">
    <h2>"Reported by"</h2>
    if reports.is_empty() { <p class="muted">"No report is attached any more."</p> }
    for i, report in reports key i {
      <div class="entry">
        <strong>{report.name}</strong>
        <p class="muted">
          {days.medium(report.made_on)}
          if not report.phone.is_blank() { " · {report.phone}" }
        </p>
        if not report.follow_up.is_blank() {
          <p class="alert warning written">"Added later: {report.follow_up}"</p>
        }
        if not report.description.is_blank() { <p class="written">{report.description}</p> }
      </div>
    }
  </div>
}
