// The buttons that act on a request. Each asks first, and some ask for a note.
import calls
import router
import widgets/dialog
import ../../share/progress { Summary }
import ../../src/actions { Action }
import ../../src/decisions
import ../../src/scheduling
import ./trade_dialog { TradeDialog }

type NoteField = absent | optional | required

table Button     | action: Action  | label: Str             | note: NoteField {
  restore        | :restore        | "Mark as restored"     | :optional
  reopen         | :reopen         | "Reopen"               | :absent
  cancel_booking | :cancel_booking | "Cancel booking"       | :required
  mark_hazard    | :mark_hazard    | "Mark as a hazard"     | :absent
  clear_hazard   | :clear_hazard   | "Remove hazard mark"   | :required
  decline        | :decline        | "Close without repair" | :required
  withdraw       | :withdraw       | "Withdraw my report"   | :absent
}

table Button.explanation(self) -> Str {
  :restore        => "This closes the request. The resident can reopen it if something's wrong."
  :reopen         => "The wait will still count from the first report."
  :cancel_booking => "The request stays open, and goes back on the desk."
  :mark_hazard    => "Do this if someone could get hurt. The repair will stop waiting for digs."
  :clear_hazard   => "The repair will wait for any dig at this address."
  :decline        => "Do this if it's a duplicate, or isn't ours to restore. A new report within 60 days reopens it."
  :withdraw       => "The request will close, unless it's a hazard or someone else has reported it."
}

pub view RequestActions(request: Summary, offered: List<Action>, has_reported: Bool) {
  live decision = calls.deciding_on(request)
  var asking: Button? = none
  var is_trading = false

  <div class="row">
    if offered.has(:trade) {
      <button on.click={@is_trading = true}>"Trade days"</button>
    }
    for button in Button.all if offered.has(button.action) {
      <button class.primary={button is :restore} on.click={@asking = button}>{button.label}</button>
    }
  </div>
  if @is_trading {
    <TradeDialog id={request.id} on.close={@is_trading = false}/>
  }
  if @asking is some(button) {
    <dialog.Dialog aria-label="{button.label}?" on.close={@asking = none}>
      <form
        on.submit={
          match button {
            :restore => await Server.decisions.restore(@decision.seen, form)
            :reopen => await Server.decisions.reopen(@decision.seen, form)
            :cancel_booking => await Server.scheduling.cancel(@decision.seen, form)
            :mark_hazard => await Server.decisions.mark_hazard(@decision.seen, form)
            :clear_hazard => await Server.decisions.clear_hazard(@decision.seen, form)
            :decline => await Server.decisions.decline(@decision.seen, form)
            :withdraw => await Server.decisions.withdraw(@decision.seen)
          }

          if button is :withdraw { router.replace("/repairs") }
          if @asking == button { @asking = none }
        }
      >
        <h2>"{button.label}?"</h2>
        <p class="muted">{button.explanation()}</p>
        if button.note is not :absent {
          <div>
            <label>
              "What to tell the resident"
              <textarea name="note" required={button.note is :required}></textarea>
            </label>
            <small>"Anyone who reports this patch can read it."</small>
          </div>
        }
        if has_reported and button is :reopen | :mark_hazard {
          <div>
            <label>"What's wrong? (optional)" <textarea name="follow_up"></textarea></label>
          </div>
        }
        <footer>
          <button type="button" on.click={@asking = none}>"Back"</button>
          <button class="primary">"Confirm"</button>
        </footer>
      </form>
    </dialog.Dialog>
  }
}
