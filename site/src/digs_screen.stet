// The crews' list of digs.
import fields
import time
import extra/data_table
import widgets/tabs
import ../../share/days { Day }
import ../../src/digs { ListedDig }
import ./layout { Shell }

table Shelf | label: Str {
  current   | "Planned and under way"
  past      | "Ended or canceled"
}

table Phase | label: Str  | tone: Literal | shelf: Shelf {
  planned   | "Planned"   | "primary"     | :current
  under_way | "Under way" | "warning"     | :current
  ended     | "Ended"     | "neutral"     | :past
  canceled  | "Canceled"  | "neutral"     | :past
}

fn phase_of(dig: ListedDig, today: Day) -> Phase {
  if dig.is_canceled { return :canceled }
  if dig.plan.ends_on.day_number() < today { return :ended }
  if dig.plan.starts_on.day_number() <= today { :under_way } else { :planned }
}

pub data DigRow {
  id: Int,
  street: Text,
  address: Text,
  side: Text,
  starts_on: time.Date,
  dates: Text,
  work: Text,
  crew: Text,
  notes: Text,
  phase: Phase,
}

pub DigRow is fields.Fields

fn DigRow.new(dig: ListedDig, today: Day) -> DigRow {
  plan = dig.plan
  DigRow {
    id: dig.id,
    street: plan.stretch.street,
    address: plan.stretch.address(),
    side: plan.stretch.side.label,
    starts_on: plan.starts_on,
    dates: days.span(plan.starts_on.day_number(), plan.ends_on.day_number()),
    work: plan.work.label,
    crew: plan.crew,
    notes: plan.notes,
    phase: phase_of(dig, today),
  }
}

view DigsScreen(edit show: Shelf = :current) at "/digs" in Shell {
  live listing = await Server.digs.list()
  live rows = @listing.digs.map(dig => DigRow(dig, @listing.today))
  live shown = @rows.filter(row => row.phase.shelf == @show)
  live columns = [
    data_table.column("street", "Where", also_shows: ["address"]),
    data_table.column("starts_on", "When"),
    data_table.column("work", "Work", also_shows: ["crew"]),
    data_table.column("notes", "Internal notes", sortable: false, cell_class: "wrap"),
    data_table.column("phase", "Status", cell_class: "card-top"),
  ]
  live table = data_table.table(@shown, row => "{row.id}", @columns, default_sort: "starts_on")

  <title>"Digs"</title>
  <header>
    <hgroup>
      <h1>"Digs"</h1>
      <p>"List a dig as soon as it's planned, so that nobody pours concrete in its way."</p>
    </hgroup>
    <a class="button primary" href="/digs/new">"Plan a dig"</a>
  </header>
  <div class="table-bar">
    <tabs.Tabs
      id="shelves"
      aria-label="Digs"
      items={Shelf.all}
      selected={@show}
      on.select={@show = value}
    >
      view label(shelf) { {shelf.label} }
    </tabs.Tabs>
    <data_table.Search table={@table}/>
  </div>
  <tabs.Panel id="shelves" class="stack">
    <data_table.Table table={@table} label="Digs" empty="There are no digs here.">
      view cell(row, field) { <DigCell row={row} field={field}/> }
    </data_table.Table>
    <data_table.Footer table={@table}/>
  </tabs.Panel>
}

view DigCell(row: DigRow, field: Str) {
  match field {
    "street" => <div class="two-lines">
      <a class="row-link" href="/digs/{row.id}">{row.address}</a><small>{row.side}</small>
    </div>
    "starts_on" => <span class="dates">{row.dates}</span>
    "work" => <div class="two-lines">{row.work}<small>{row.crew}</small></div>
    "notes" => <span class="excerpt">{row.notes}</span>
    else => <span class="badge {row.phase.tone}">{row.phase.label}</span>
  }
}
