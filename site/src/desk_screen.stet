// The coordinator's desk, which has every open request.
import fields
import time
import extra/data_table
import widgets/tabs
import ../../share/days
import ../../share/progress { Summary }
import ../../src/desk
import ./badges { Badges }
import ./layout { Shell }

table Tray   | label: Str  | empty: Str {
  to_do      | "Needs you" | "Nothing needs you right now."
  on_hold    | "On hold"   | "No repair is waiting for a dig."
  booked     | "Booked"    | "No repair is booked."
  everything | "All open"  | "There are no open requests."
}

fn Tray.has(self, request: Summary) -> Bool {
  match self {
    :to_do => request.needs_coordinator()
    :on_hold => request.stage() is :held | :settling
    :booked => request.stage() is :booked
    :everything => true
  }
}

view DeskScreen(edit show: Tray = :to_do) at "/desk" in Shell {
  live open = await Server.desk.open_requests()

  <title>"Desk"</title>
  <header>
    <h1>"Restoration desk"</h1>
    <a class="button" href="/desk/closed">"Closed requests"</a>
    <a class="button primary" href="/desk/new">"Log a call"</a>
  </header>
  <Totals open={@open}/>
  <RequestTable requests={@open.filter(it => @show.has(it))} empty={@show.empty}>
    <tabs.Tabs
      id="trays"
      aria-label="Requests"
      items={Tray.all}
      selected={@show}
      on.select={@show = value}
    >
      view label(tray) { "{tray.label} ({@open.count(it => tray.has(it))})" }
    </tabs.Tabs>
  </RequestTable>
}

view Totals(open: List<Summary>) {
  <dl class="stats">
    <Total label="Open hazards" count={open.count(it => it.facts.is_hazardous)} tone="danger"/>
    <Total
      label="To confirm again"
      count={open.count(it => it.stage() is :to_confirm)}
      tone="warning"
    />
    <Total label="Overdue" count={open.count(it => it.is_overdue())} tone="danger"/>
    <Total label="Ready to book" count={open.count(it => it.stage() is :ready)} tone="primary"/>
  </dl>
}

view Total(label: Str, count: Int, tone: Literal) {
  <div>
    <dt>{label}</dt>
    <dd class={if count > 0 { tone }}>
      "{count}"
    </dd>
  </div>
}

// What the table sorts and searches by. `position` is the request's place in the list.
pub data DeskRow {
  position: Int,
  id: Text,
  street: Text,
  title: Text,
  status: Text,
  earliest: time.Date,
  booked: time.Date?,
  deadline: time.Date,
}

pub DeskRow is fields.Fields

fn DeskRow.new(position: Int, request: Summary) -> DeskRow {
  DeskRow {
    position,
    id: "{request.id}",
    street: request.spot.street,
    title: request.spot.title(),
    status: request.stage().label,
    earliest: days.date(request.earliest()),
    booked: request.booking.map(it => days.date(it.day)),
    deadline: days.date(request.facts.deadline()),
  }
}

view RequestTable(requests: List<Summary>, empty: Str, children: view()) {
  live rows = List.filled_by(requests.size, i => DeskRow(i, requests[i]))
  live columns = [
    data_table.column("street", "Where", also_shows: ["title", "id"]),
    data_table.column("status", "Status"),
    data_table.column("earliest", "Earliest"),
    data_table.column("booked", "Booked for"),
    data_table.column("deadline", "Deadline"),
  ]
  live table = data_table.table(@rows, row => row.id, @columns)

  <div class="table-bar">children() <data_table.Search table={@table}/></div>
  <tabs.Panel id="trays" class="stack">
    <data_table.Table table={@table} label="Open requests" empty={empty}>
      view cell(row, field) {
        if requests.get(row.position) is some(request) {
          <DeskCell request={request} field={field}/>
        }
      }
    </data_table.Table>
    <data_table.Footer table={@table}/>
  </tabs.Panel>
}

view DeskCell(request: Summary, field: Str) {
  match field {
    "street" => <div class="two-lines">
      <a class="row-link" href="/requests/{request.id}">{request.spot.address()}</a>
      <small>"{request.spot.surface.label} · {request.id}"</small>
    </div>
    "status" => <Badges request={request}/>
    "earliest" => if request.current_hold() is some(hold) {
      {days.medium(hold.until)}
    } else {
      "Now"
    }
    "booked" => if request.booking is some(booking) { {days.medium(booking.day)} } else { "—" }
    else => <div class="two-lines">
      <span class="dates">{days.medium(request.facts.deadline())}</span>
      <small>{time_left(request.facts.deadline() - request.today)}</small>
    </div>
  }
}

fn time_left(day_count: Int) -> Text {
  if day_count == 0 { return "Today" }
  length = day_count.abs().with_noun("day", "days")
  if day_count > 0 { "{length} left" } else { "{length} late" }
}

expect [1, 0, -2].map(time_left) == ["1 day left", "Today", "2 days late"]
