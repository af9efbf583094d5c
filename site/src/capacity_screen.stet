// Where a coordinator says what the crews can do.
import editing { Draft }
import widgets/dialog
import widgets/toasts
import ../../share/days
import ../../share/limits { Limits }
import ../../share/pauses { Pause }
import ../../share/places { Surface }
import ../../src/capacity
import ./layout { Field, Shell }

view CapacityScreen() at "/settings/limits" in Shell {
  live current = await Server.capacity.current_pauses()
  live saved = await Server.capacity.daily_limits()

  <title>"Limits and pauses"</title>
  <header><h1>"Limits and pauses"</h1></header>
  <div class="with-aside">
    <div class="stack">
      <LimitsForm saved={@saved}/>
      <div class="card stack">
        <h2>"Pauses"</h2>
        if @current.is_empty() { <p class="muted">"No pause is under way or planned."</p> }
        for pause in @current { <PauseEntry pause={pause}/> }
      </div>
    </div>
    <PauseForm/>
  </div>
}

view LimitsForm(saved: Limits) {
  var draft = Draft.of(saved)

  <form
    class="card"
    edits={edit @draft}
    key={1}
    on.submit={
      await Server.capacity.set_limits(form)
      toasts.show("The limits are saved.", kind: :success)
    }
  >
    <hgroup>
      <h2>"Daily limits"</h2>
      <p>
        "Leave one blank for no limit. Every booking counts, but a hazard or a request's own deadline is never refused. Lowering a limit disturbs no booking."
      </p>
    </hgroup>
    <div class="field-row">
      <Field label="Sidewalks a day" inputmode="numeric" value={edit @draft.sidewalk}/>
      <Field label="Driveways a day" inputmode="numeric" value={edit @draft.driveway}/>
      <Field label="Lawns a day" inputmode="numeric" value={edit @draft.lawn}/>
    </div>
    <footer><button class="primary">"Save limits"</button></footer>
  </form>
}

view PauseEntry(pause: Pause) {
  live title = "{pause.surface_names()}: {days.span(pause.first, pause.last)}"

  <div class="entry">
    <div class="row">
      <strong>{@title}</strong>
      <button
        class="small ghost end"
        aria-label="Remove {@title}"
        on.click={
          detail = "{@title}. Any booking that's in doubt only for this will be firm again."
          if await dialog.confirm("Remove this pause?", detail: detail, accept: "Remove it") {
            await Server.capacity.remove_pause(pause.id)
          }
        }
      >
        "Remove"
      </button>
    </div>
    <p class="written">{pause.reason}</p>
  </div>
}

view PauseForm() {
  <form
    class="card"
    on.submit={
      _ = await Server.capacity.add_pause(form)
      form.reset()
      toasts.show("The pause is added.", kind: :success)
    }
  >
    <h2>"Add a pause"</h2>
    <div class="field-row">
      <Field label="First day" name="starts_on" type="date" required/>
      <Field label="Last day" name="ends_on" type="date" required/>
    </div>
    <fieldset name="surfaces">
      <legend>"What's paused?"</legend>
      for surface in Surface.all {
        <label>
          <input type="checkbox" name="surfaces" value={surface.name}/>"{surface.label}s"
        </label>
      }
    </fieldset>
    <div>
      <label>"Reason" <textarea name="reason" required></textarea></label>
      <small>"Residents read this."</small>
    </div>
    <button class="primary">"Add pause"</button>
  </form>
}
