// Where a coordinator books many repairs with one press.
import calls
import widgets/combobox
import widgets/toasts
import ../../share/plans { Proposal }
import ../../src/planning { StreetPlan }
import ../../src/streets
import ./layout { Shell }
import ./plan_tables { ApartTable, ProposalTable }

view PlanScreen(edit street: Text = "") at "/plan" in Shell {
  live latest = await Server.planning.propose(@street)

  <title>"Plan"</title>
  <header>
    <hgroup>
      <h1>"Plan the repairs"</h1>
      <p>"Days for the requests that are unbooked or to confirm again. Looking saves nothing."</p>
    </hgroup>
    <a class="button" href="/settings/limits">"Limits and pauses"</a>
  </header>
  <StreetChoice street={edit @street} key={@street}/>
  <Review latest={@latest} key={@latest.street}/>
}

view StreetChoice(edit street: Text) {
  var typed = copy @street
  live suggestions = Server.streets.suggest(@typed)
  live shown = calls.keep_previous(@suggestions)

  <form class="street-choice" data-never-store="" on.submit={@street = @typed}>
    <combobox.Combobox
      aria-label="Street"
      placeholder="All streets"
      text={@typed}
      options={@shown.value else []}
      no_options=""
      on.input={@typed = value}
      on.pick={@street = value}
    >
      view row(name) { {name} }
    </combobox.Combobox>
    <button>"Show plan"</button>
  </form>
}

// The rows don't follow other people's changes, or a press could book a day that wasn't read.
view Review(latest: StreetPlan) {
  var plan = copy latest.plan
  var ticks = Map<Int, Bool>()  // those that the coordinator has set, by request
  var refusal: Text? = none
  live ticked = @plan.proposals.filter(it => @ticks.get(it.request.id) else it.is_settled())

  // What they've unticked stays so, but a tick was for the digs that were shown then.
  fn show_fresh_plan() {
    fresh = await Server.planning.propose(latest.street)
    @plan = fresh.plan
    @refusal = none
    @ticks.retain((_, is_ticked) => not is_ticked)
  }

  fn book_ticked() {
    choices = @ticked.map(it => it.choice())
    await Server.planning.save(choices) catch error {
      if error.code != plans.out_of_date { fail error }
      await show_fresh_plan()
      @refusal = "{error.message} Here is a fresh plan to confirm."
      return
    }

    toasts.show("Booked {choices.size.with_noun("repair", "repairs")}.", kind: :success)
    await show_fresh_plan()
  }

  <form class="plan" data-never-store="" on.submit={await book_ticked()}>
    if @refusal is some(text) { <p class="alert danger refusal" role="alert">{text}</p> }
    <div class="table-bar">
      <h2>"Proposed days"</h2>
      <div class="row">
        if latest.plan != @plan {
          <button type="button" class="ghost" on.click={await show_fresh_plan()}>
            "Show a fresh plan"
          </button>
        }
        <button class="primary" disabled={@ticked.is_empty()}>
          "Book {@ticked.size.with_noun("repair", "repairs")}"
        </button>
      </div>
    </div>
    if @plan.remaining > 0 {
      <p class="alert remaining">
        "A plan stops at {plans.max_proposals} proposals. {@plan.remaining.with_noun("request remains", "requests remain")}."
      </p>
    }
    <ProposalTable
      proposals={@plan.proposals}
      ticked={Set.of(@ticked.map(it => it.request.id))}
      on.tick={@ticks[value.0] = value.1}
    />
  </form>
  if not @plan.apart.is_empty() {
    <section class="apart"><h2>"To book by hand"</h2><ApartTable apart={@plan.apart}/></section>
  }
}
