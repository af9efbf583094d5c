// A resident's own requests.
import icons { Icon }
import ../../share/progress { Summary }
import ../../share/wording
import ../../src/requests
import ./badges { Badges }
import ./layout { Shell }
import ./place_fields { SurfaceIcon }

view MyRepairsScreen() at "/repairs" in Shell {
  live mine = await Server.requests.mine()

  <title>"My repairs"</title>
  <header>
    <h1>"My repairs"</h1>
    <a class="button primary" href="/report">"Report a patch"</a>
  </header>
  if @mine.is_empty() {
    <div class="empty">
      <Icon name={icons.footprints}/>
      <p>
        "Did our crew leave a patch in your sidewalk, driveway or lawn? Report it, and follow it here."
      </p>
    </div>
  }
  for request in @mine { <RepairCard request={request}/> }
}

view RepairCard(request: Summary) {
  <a class="card repair-card" href="/requests/{request.id}" aria-label="{request.spot.title()}">
    <span class="surface-mark"><SurfaceIcon surface={request.spot.surface}/></span>
    <div class="stack">
      <div class="row"><h2>{request.spot.title()}</h2><Badges request={request}/></div>
      <p class="headline">{wording.headline(request)}</p>
      <p class="reason">{wording.reason(request)}</p>
      if request.booking is some(booking) and not booking.note.is_blank() {
        <blockquote class="written">{booking.note}</blockquote>
      }
    </div>
    <Icon name={icons.chevron_right} class="wide-only"/>
  </a>
}
