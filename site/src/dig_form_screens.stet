// Planning a dig, and changing one.
import calls
import editing { Draft }
import router
import widgets/dialog
import widgets/toasts
import ../../share/holds { Work }
import ../../share/places { Side, Stretch }
import ../../share/wording
import ../../src/digs { ListedDig, DigForm }
import ./badges { Badges }
import ./layout { Field, Shell }
import ./place_fields { StreetField }

view NewDigScreen() at "/digs/new" in Shell {
  var plan = Draft<DigForm>.blank().preset((edit new) => {
    new.stretch.side.set(:both)
    new.work.set(:water_main)
  })

  <title>"Plan a dig"</title>
  <header><h1>"Plan a dig"</h1></header>
  <div class="with-aside">
    <form
      class="card"
      edits={edit @plan}
      key={1}
      on.submit={
        _ = await Server.digs.add(form)
        form.reset()
        back_to_list("The dig is listed.")
      }
    >
      <DigFields plan={edit @plan}/>
      <footer><button class="primary">"List this dig"</button></footer>
    </form>
    <InTheWay stretch={@plan.stretch.value()}/>
  </div>
}

view DigScreen(id: Int) at "/digs/{id}" in Shell {
  live dig = await Server.digs.one(id)
  live decision = calls.deciding_on(@dig)
  var plan = Draft.of(@dig.plan)
  var is_asking_of_ground = false

  action cancel() {
    skip if running

    detail = "Repairs that are waiting for it will be free to go ahead."
    if await dialog.confirm(
      "Cancel this dig?",
      detail: detail,
      accept: "Cancel it",
      decline: "Keep it",
      is_destructive: true,
    ) {
      await Server.digs.cancel(@decision.seen, none)
      back_to_list("The dig is canceled.")
    }
  }

  <title>"Dig {id}"</title>
  <header>
    <hgroup>
      <h1>"Dig at {@dig.plan.stretch.address()}"</h1>
      <p>"Last changed by {@dig.changed_by}"</p>
    </hgroup>
    if not @dig.is_canceled {
      <button on.click={if @dig.has_begun { @is_asking_of_ground = true } else { cancel() }}>
        "Cancel this dig"
      </button>
    }
  </header>
  if @is_asking_of_ground {
    <GroundDialog dig={@dig} on.close={@is_asking_of_ground = false}/>
  }
  if @dig.is_canceled {
    <p class="alert">"This dig was canceled, so it holds nothing."</p>
  }
  <div class="with-aside">
    <form
      class="card"
      edits={edit @plan}
      key={id}
      on.submit={
        await Server.digs.change(id, form)
        back_to_list("The dig is saved.")
      }
    >
      <fieldset class="unframed" disabled={@dig.is_canceled}>
        <DigFields plan={edit @plan}/>
      </fieldset>
      if not @dig.is_canceled { <footer><button class="primary">"Save"</button></footer> }
    </form>
    <InTheWay stretch={@plan.stretch.value()}/>
  </div>
}

// Cancels a dig whose first day has come.
view GroundDialog(dig: ListedDig, on.close) {
  live decision = calls.deciding_on(dig)

  fn send(was_ground_broken: Bool?) {
    await Server.digs.cancel(@decision.seen, was_ground_broken)
    back_to_list(
      if was_ground_broken == true {
        "The dig is stopped, and its soil will settle."
      } else {
        "The dig is canceled."
      }
    )
  }

  <dialog.Dialog aria-label="Cancel this dig?" on.close={on.close()}>
    // An answer isn't stored, so that none is ever chosen in advance.
    <form data-never-store="" on.submit={await send(form)}>
      <h2>"Cancel this dig?"</h2>
      <p class="muted">
        "If ground was broken, the dig ends today, or on its last day if that's earlier, and repairs still wait for the soil to settle. If it wasn't, they're free to go ahead."
      </p>
      <fieldset class="choices" name="was_ground_broken">
        <legend>"Was ground broken?"</legend>
        <label>
          <input type="radio" name="was_ground_broken" value="true"/>"Ground was broken"
        </label>
        <label><input type="radio" name="was_ground_broken" value="false"/>"It wasn't"</label>
      </fieldset>
      <footer>
        <button type="button" on.click={on.close()}>"Back"</button>
        <button class="primary">"Confirm"</button>
      </footer>
    </form>
  </dialog.Dialog>
}

fn back_to_list(news: Str) {
  toasts.show(news, kind: :success)
  router.push("/digs")
}

view DigFields(edit plan: Draft<DigForm>) {
  <StreetField street={edit @plan.stretch.street}/>
  <div class="field-row">
    <Field label="First house" value={edit @plan.stretch.first_house} inputmode="numeric" required/>
    <Field label="Last house" value={edit @plan.stretch.last_house} inputmode="numeric" required/>
    <div>
      <label>
        "Side"
        <select value={edit @plan.stretch.side}>
          for side in Side.all { <option value={side}>{side.label}</option> }
        </select>
      </label>
    </div>
  </div>
  <div class="field-row">
    <Field label="First day" type="date" value={edit @plan.starts_on} required/>
    <Field label="Last day" type="date" value={edit @plan.ends_on} required/>
    <label>
      "Kind of work"
      <select value={edit @plan.work}>
        for work in Work.all { <option value={work}>{work.label}</option> }
      </select>
    </label>
  </div>
  <Field label="Crew" value={edit @plan.crew} required/>
  <label>"Internal notes" <textarea value={edit @plan.notes}></textarea></label>
  <small>
    "Residents see only the kind of work and its days. If the job ends early or runs over, change its last day."
  </small>
}

// Shows a crew whose repairs a dig touches, as they type.
view InTheWay(stretch: Stretch?) {
  <div class="card stack">
    <h2>"Open repairs on this stretch"</h2>
    if stretch is some(known) {
      <Repairs stretch={known}/>
    } else {
      <p class="muted">"Enter a street and house numbers to see them."</p>
    }
  </div>
}

view Repairs(stretch: Stretch) {
  live found = Server.digs.repairs_along(stretch)

  requests = @found else return

  if requests.is_empty() { <p class="muted">"There are none."</p> }
  for request in requests {
    <div class="entry">
      <strong>{request.spot.title()}</strong>
      <p class="muted">{wording.headline(request)}</p>
      <Badges request={request}/>
    </div>
  }
  if requests.any(request => request.stage() is :booked) {
    <p class="alert warning">
      "A new, moved or longer dig sends each booking here back to the coordinator."
    </p>
  }
}
