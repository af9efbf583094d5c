// Where a resident reports a patch.
import editing { Draft }
import router
import ../../share/places { Spot }
import ../../src/reports
import ./layout { Field, Shell }
import ./place_fields { SpotFields }

view ReportScreen() at "/report" in Shell {
  var spot = Draft<Spot>.blank()

  <title>"Report a patch"</title>
  <header>
    <hgroup>
      <h1>"Report a patch"</h1>
      <p>
        "Tell us what our repair left behind, and you'll see right away when it can be restored."
      </p>
    </hgroup>
  </header>
  <form
    class="card form-card"
    edits={edit @spot}
    key={1}
    on.submit={
      id = await Server.reports.add(form)
      form.reset()
      router.push("/requests/{id}")
    }
  >
    <SpotFields spot={edit @spot}/>
    <ReportFields/>
    <footer><button class="primary">"Send report"</button></footer>
  </form>
}

view ReportFields() {
  <label>
    "What does it look like? (optional)"
    <textarea
      name="description"
      placeholder="Two slabs by the mailbox were replaced with loose asphalt."
    ></textarea>
  </label>
  <div class="hazard-choice">
    <label><input type="checkbox" name="is_hazardous"/>"It's a hazard"</label>
    <small>
      "Someone could trip or fall, or a wheelchair can't get past. A hazard never waits for other digs."
    </small>
  </div>
  <Field label="Phone (optional)" name="phone" type="tel" autocomplete="tel"/>
}
