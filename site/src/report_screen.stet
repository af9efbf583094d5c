// Where a resident reports a patch.
import widgets/toasts
import ../../share/places { Surface }
import ../../src/reports
import ./layout { Field, Shell }

view Home() at "/" in Shell { <a href="/report">"Report a patch"</a> }

view ReportScreen() at "/report" in Shell {
  <title>"Report a patch"</title>
  <h1>"Report a patch"</h1>
  <form
    class="card form-card"
    on.submit={
      id = await Server.reports.add(form)
      form.reset()
      toasts.show("That's request {id}.")
    }
  >
    <Field label="House number" name="house" inputmode="numeric" required/>
    <Field label="Street" name="street" required/>
    <select name="surface" aria-label="Surface">
      for surface in Surface.all { <option value={surface.name}>{surface.label}</option> }
    </select>
    <label><input type="checkbox" name="is_hazardous"/>"It's a hazard"</label>
    <Field label="Description" name="description"/>
    <Field label="Phone" name="phone" type="tel"/>
    <button class="primary">"Send report"</button>
  </form>
}
