// Where a resident reports a patch, or a coordinator does for someone who has called.
import editing { Draft }
import router
import ../../share/places { Spot }
import ../../src/reports
import ./layout { Field, Shell }
import ./place_fields { SpotFields }

view ReportScreen() at "/report" in Shell {
  var spot = Draft<Spot>.blank()

  <title>"Report a patch"</title>
  <header>
    <hgroup>
      <h1>"Report a patch"</h1>
      <p>
        "Tell us what our repair left behind, and you'll see right away when it can be restored."
      </p>
    </hgroup>
  </header>
  <form
    class="card form-card"
    edits={edit @spot}
    key={1}
    on.submit={
      id = await Server.reports.add(form)
      form.reset()
      router.push("/requests/{id}")
    }
  >
    <SpotFields spot={edit @spot}/>
    <ReportFields/>
    <footer><button class="primary">"Send report"</button></footer>
  </form>
}

view PhoneReportScreen() at "/desk/new" in Shell {
  var spot = Draft<Spot>.blank()

  <title>"Log a call"</title>
  <header>
    <hgroup>
      <h1>"Log a call"</h1>
      <p>"If the caller later reports the same patch online, they can follow it there."</p>
    </hgroup>
  </header>
  <form
    class="card form-card"
    edits={edit @spot}
    key={1}
    on.submit={
      id = await Server.reports.add_for_caller(form)
      form.reset()
      router.push("/requests/{id}")
    }
  >
    <SpotFields spot={edit @spot}/>
    <ReportFields/>
    <div class="field-row">
      <Field label="Caller's name" name="name" required autocomplete="off"/>
      <Field label="First told us on (if not today)" name="called_on" type="date"/>
    </div>
    <footer><button class="primary">"Log report"</button></footer>
  </form>
}

view ReportFields() {
  <label>
    "What does it look like? (optional)"
    <textarea
      name="description"
      placeholder="Two slabs by the mailbox were replaced with loose asphalt."
    ></textarea>
  </label>
  <div class="hazard-choice">
    <label><input type="checkbox" name="is_hazardous"/>"It's a hazard"</label>
    <small>
      "Someone could trip or fall, or a wheelchair can't get past. A hazard never waits for other digs."
    </small>
  </div>
  <Field label="Phone (optional)" name="phone" type="tel" autocomplete="tel"/>
}
