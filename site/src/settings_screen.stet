// Where a coordinator sets the waits.
import editing { Draft }
import locale
import widgets/toasts
import ../../src/waits
import ./layout { Field, Shell }

view SettingsScreen() at "/settings" in Shell {
  live saved = await Server.waits.current()
  var draft = Draft.of(@saved)

  <title>"Settings"</title>
  <header>
    <h1>"Settings"</h1>
    <a class="button" href="/settings/limits">"Limits and pauses"</a>
  </header>
  <form
    class="card form-card"
    edits={edit @draft}
    key={1}
    on.submit={
      await Server.waits.change(form)
      toasts.show("The settings are saved.", kind: :success)
    }
  >
    <hgroup>
      <h2>"Maximum wait"</h2>
      <p>
        "Digs never hold a request for longer than this after its first report. A change applies to open requests too, but only up to what each was first promised."
      </p>
    </hgroup>
    <Field label="Days at most" type="number" value={edit @draft.max_wait} required/>
    <hgroup>
      <h2>"Days for the soil to settle"</h2>
      <p>"These are counted after a dig's last day, and apply to every open request."</p>
    </hgroup>
    <div class="field-row">
      <Field label="Sidewalk" type="number" value={edit @draft.sidewalk_days} required/>
      <Field label="Driveway" type="number" value={edit @draft.driveway_days} required/>
      <Field label="Lawn" type="number" value={edit @draft.lawn_days} required/>
    </div>
    <hgroup>
      <h2>"Calendar"</h2>
      <p>"The time zone decides when the utility's day begins."</p>
    </hgroup>
    <Field label="Time zone" value={edit @draft.time_zone} required/>
    <footer>
      if locale.zone_name() is some(here) and here != @draft.time_zone.text() {
        <button type="button" on.click={@draft.time_zone.set(here)}>"Use {here}"</button>
      }
      <button class="primary">"Save"</button>
    </footer>
  </form>
}
