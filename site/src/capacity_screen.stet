// Where a coordinator says what the crews can do.
import editing { Draft }
import widgets/toasts
import ../../share/limits { Limits }
import ../../src/account
import ../../src/capacity
import ./layout { Field, Shell }

view CapacityScreen() at "/settings/limits" in Shell {
  live me = await Server.account.me()
  live saved = await Server.capacity.daily_limits()

  <title>"Limits and pauses"</title>
  <header><h1>"Limits and pauses"</h1></header>
  if @me.coordinates {
    <LimitsForm saved={@saved}/>
  } else {
    <p class="alert">"That's only for a coordinator."</p>
  }
}

view LimitsForm(saved: Limits) {
  var draft = Draft.of(saved)

  <form
    class="card form-card"
    edits={edit @draft}
    key={1}
    on.submit={
      await Server.capacity.set_limits(form)
      toasts.show("The limits are saved.", kind: :success)
    }
  >
    <hgroup>
      <h2>"Daily limits"</h2>
      <p>
        "Leave one blank for no limit. Every booking counts, but a hazard or a request's own deadline is never refused. Lowering a limit disturbs no booking."
      </p>
    </hgroup>
    <div class="field-row">
      <Field label="Sidewalks a day" inputmode="numeric" value={edit @draft.sidewalk}/>
      <Field label="Driveways a day" inputmode="numeric" value={edit @draft.driveway}/>
      <Field label="Lawns a day" inputmode="numeric" value={edit @draft.lawn}/>
    </div>
    <footer><button class="primary">"Save limits"</button></footer>
  </form>
}
