// What can be done to a request, by whom and when. The page's buttons and the mutations both go by
// this, so the page offers just what the server allows.
import calls { Seen }
import server/backend { User }
import ../share/days { Day }
import ../share/progress { Summary }
import ./access
import ./records { Request }
import ./state { State }

pub type Action =
  | book
  | cancel_booking
  | trade
  | restore
  | decline
  | withdraw
  | reopen
  | mark_hazard
  | clear_hazard

// Returns why the action makes no sense for the request as it stands, or none if it does.
fn why_unavailable(request: Summary, action: Action) -> Str? {
  if request.closing is some(closing) {
    if action is not :reopen { return "This request is closed." }
    if closing.outcome is :merged { return "This has joined another request." }
    if closing.is_recent(request.today) { return none }
    return "This was closed too long ago to reopen. Please report it afresh."
  }

  match action {
    :reopen => "This request is already open."
    :cancel_booking | :trade if request.booking is none => "This repair isn't booked."
    :restore if not request.is_booked_day_here() =>
      "A repair can be marked as done only once its booked day has come."
    :mark_hazard if request.facts.is_hazardous => "This is already marked as a hazard."
    :clear_hazard if not request.facts.is_hazardous => "This isn't marked as a hazard."
    else => none
  }
}

pub fn offered(db: State, user: User, request: Summary) -> List<Action> {
  access.allowed_actions(db, user, request.id).filter(it => why_unavailable(request, it) is none)
}

// Returns the request to act on, unless the action isn't allowed or their screen is out of date.
pub fn begin(db: State, user: User, seen: Seen<Summary>, action: Action, today: Day) -> Request {
  id = seen.value.id
  access.check_may(db, user, id, action)
  request = access.request(db, user, id)
  current = db.summary(id, request, today)
  news = if current.facts.digs == seen.value.facts.digs {
    "This request has just changed."
  } else {
    "A crew has just changed the digs at this address."
  }

  message = "{news} Nothing was saved, so look it over and confirm again."
  seen.check_unchanged(current, message: message)
  if why_unavailable(current, action) is some(reason) { fail calls.invalid(reason) }
  request
}
