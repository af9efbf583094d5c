// Four weeks of booked repairs, digs and pauses, side by side.
import icons { Icon }
import ../../share/days { Day }
import ../../share/places { Surface }
import ../../share/progress { Summary }
import ../../src/account
import ../../src/capacity
import ../../src/digs { ListedDig }
import ./layout { Shell }
import ./place_fields { SurfaceIcon }

const weeks_shown = 4

// `week` counts from this one.
view CalendarScreen(edit week: Int = 0) at "/calendar" in Shell {
  live me = await Server.account.me()
  live listing = await Server.digs.list()
  live repairs = await Server.digs.booked_repairs()
  live limits = await Server.capacity.daily_limits()
  live pauses = await Server.capacity.recent_pauses()
  live today = @listing.today

  // The list of digs goes back 180 days, and forward five years.
  live offset = @week.clamp(-24, 260)
  live first = Day(@today - days.since_monday(@today) + 7 * @offset)
  live last = Day(@first + 7 * weeks_shown - 1)

  <title>"Calendar"</title>
  <header>
    <hgroup><h1>"Calendar"</h1><p>{days.span(@first, @last)}</p></hgroup>
    <div class="row">
      if @me.coordinates {
        <a class="button" href="/settings/limits">"Limits and pauses"</a>
      }
      <button class="icon" aria-label="Earlier" on.click={@week = @offset - weeks_shown}>
        <Icon name={icons.chevron_left}/>
      </button>
      <button on.click={@week = 0}>"Today"</button>
      <button class="icon" aria-label="Later" on.click={@week = @offset + weeks_shown}>
        <Icon name={icons.chevron_right}/>
      </button>
    </div>
  </header>
  <ol class="calendar">
    for number in @first..=@last {
      day = Day(number)
      booked = @repairs.filter(repair => repair.booking?.day == day)
      <li
        id="day-{number}"
        class.weekend={days.since_monday(day) > 4}
        aria-current={if day == @today { "date" }}
      >
        <small>"{days.weekday(day)}, {days.short(day)}"</small>
        for surface in Surface.all {
          limit = @limits.for_surface(surface) else continue
          <Load
            surface={surface}
            count={booked.count(it => it.spot.surface == surface)}
            limit={limit}
          />
        }
        for pause in @pauses if pause.has_day(day) {
          <span class="job pause" title={pause.reason}>
            <span class="excerpt">"{pause.surface_names()} paused: {pause.reason}"</span>
          </span>
        }
        for dig in @listing.digs if is_digging(dig, day) {
          <a class="job dig" href="/digs/{dig.id}">
            <Icon name={icons.shovel}/>{dig.plan.stretch.address()}
          </a>
        }
        for repair in booked {
          <Repair request={repair} may_open={@me.coordinates}/>
        }
      </li>
    }
  </ol>
  <div class="row">
    <span class="job dig">"Dig"</span>
    <span class="job">"Booked repair"</span>
    <span class="job in-doubt">"To confirm again"</span>
    <span class="job pause">"Pause"</span>
  </div>
}

fn is_digging(dig: ListedDig, day: Day) -> Bool {
  not dig.is_canceled and dig.plan.starts_on <= days.date(day) <= dig.plan.ends_on
}

view Load(surface: Surface, count: Int, limit: Int) {
  <span class="load" class.over={count > limit}>
    "{surface.label}s {count} of {limit}" if count > limit { ", over" }
  </span>
}

view Repair(request: Summary, may_open: Bool) {
  live is_in_doubt = request.doubt() is not none

  <a
    class="job"
    class.in-doubt={@is_in_doubt}
    title={request.spot.title()}
    href={if may_open { "/requests/{request.id}" }}
  >
    <SurfaceIcon surface={request.spot.surface}/>
    <span>
      {request.spot.address()} if @is_in_doubt { " (not firm)" }
    </span>
  </a>
}
