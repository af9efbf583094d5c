// Where a coordinator trades a booked repair's day for another's.
import calls { Seen }
import widgets/dialog
import ../../share/days
import ../../src/trades { Move, Trade }
import ./badges { Badges }
import ./booking_form { CrewNotes }
import ./layout { Field }

pub view TradeDialog(id: Int, on.close) {
  // This doesn't follow other people's changes, or a press could trade a day that wasn't read.
  var trade: Trade? = none
  var refusal: Text? = none

  fn look_up(number: Int) {
    @trade = none
    @refusal = none
    @trade = await Server.trades.preview(id, number)
  }

  fn confirm() {
    shown = @trade else return

    // allow(unchecked-edit): no refresh changes `trade`, so this is what was read.
    (seen, other_seen) = (Seen.of(shown.own.request), Seen.of(shown.other.request))
    await Server.trades.trade(seen, other_seen) catch error {
      if error.kind is not :invalid and error.code != "changed_elsewhere" { fail error }
      @trade = none
      @refusal = error.message
      return
    }

    await on.close()
  }

  <dialog.Dialog aria-label="Trade days" on.close={on.close()}>
    <div class="stack">
      <h2>"Trade days"</h2>
      <p class="muted">
        "Each repair is booked for the day that the other has, and keeps its own note."
      </p>
      <form data-never-store="" on.submit={await look_up(form)}>
        <Field
          label="The other request's number"
          name="number"
          inputmode="numeric"
          required
          on.input={@trade = none}
        />
        <button>"Look up"</button>
      </form>
      <form on.submit={await confirm()}>
        if @refusal is some(text) { <p class="alert danger refusal" role="alert">{text}</p> }
        if @trade is some(shown) { <Half move={shown.other}/> <Half move={shown.own}/> }
        <footer>
          <button type="button" on.click={on.close()}>"Back"</button>
          <button class="primary" disabled={@trade is none}>"Confirm"</button>
        </footer>
      </form>
    </div>
  </dialog.Dialog>
}

view Half(move: Move) {
  request = move.request
  booking = request.booking else return

  <div class="entry half">
    <div class="row"><strong>{request.spot.title()}</strong><Badges request={request}/></div>
    <p class="muted">"Request {request.id}, booked for {days.long(booking.day)}"</p>
    <p>"Moves to " <strong>{days.long(move.day)}</strong></p>
    if not booking.note.is_blank() { <blockquote class="written">{booking.note}</blockquote> }
    if not move.digs.is_empty() { <CrewNotes nearby={move.digs}/> }
  </div>
}
