// A plan's two tables, which keep its order. Their links open a new tab, so that no tick is lost.
import fields
import extra/data_table { Query }
import ../../share/days
import ../../share/plans { Proposal, SetApart }
import ../../share/progress { Summary }

// `position` is the row's place in its list.
pub data PlanRow { position: Int, id: Text }

pub PlanRow is fields.Fields

pub view ProposalTable(proposals: List<Proposal>, ticked: Set<Int>, on.tick: (Int, Bool)) {
  live rows =
    List.filled_by(proposals.size, i => PlanRow { position: i, id: "{proposals[i].request.id}" })
  live columns = [
    data_table.column("where", "Where", has_data: false),
    data_table.column("day", "Proposed day", has_data: false),
    data_table.column("deadline", "Deadline", has_data: false),
    data_table.column("digs", "Digs there", cell_class: "wrap", has_data: false),
  ]

  // All are on one page, so that no row is booked unseen.
  live table =
    data_table.table(@rows, row => row.id, @columns, Query { page_size: plans.max_proposals })

  <data_table.Table table={@table} label="Proposed days" empty="There's no day to propose.">
    view cell(row, field) {
      proposal = proposals.get(row.position) else return
      request = proposal.request
      match field {
        "where" => <div class="ticked-place">
          <input
            type="checkbox"
            aria-label="Book request {request.id}"
            checked={ticked.has(request.id)}
            on.change={on.tick((request.id, checked))}
          />
          <Place request={request}/>
        </div>
        "day" => <div class="two-lines">
          <strong class="proposed">{days.long(proposal.day)}</strong>
          if request.booking is some(booking) {
            <small>
              if booking.day == proposal.day {
                "As booked"
              } else {
                "Was {days.short(booking.day)}"
              }
            </small>
          }
        </div>
        "deadline" => "{days.medium(request.facts.deadline())}"
        else => <Digs proposal={proposal}/>
      }
    }
  </data_table.Table>
}

view Place(request: Summary) {
  <div class="two-lines">
    <a class="place" href="/requests/{request.id}" target="_blank">{request.spot.address()}</a>
    <small>"{request.spot.surface.label} · {request.id}"</small>
  </div>
}

view Digs(proposal: Proposal) {
  <div class="two-lines">
    if proposal.request.facts.digs.is_empty() { <span class="muted">"None"</span> }
    for dig in proposal.request.facts.digs.sorted_by(it => it.start) {
      <a class="dig" href="/digs/{dig.id}" target="_blank">
        "{dig.work.label}, {days.span(dig.start, dig.end)}"
      </a>
    }
    if not proposal.is_settled() {
      <span class="warning unsettled">
        "A dig here won't have settled by {days.short(proposal.day)}."
      </span>
    }
  </div>
}

pub view ApartTable(apart: List<SetApart>) {
  live rows = List.filled_by(apart.size, i => PlanRow { position: i, id: "{apart[i].request.id}" })
  live columns = [
    data_table.column("where", "Where", has_data: false),
    data_table.column("deadline", "Deadline", has_data: false),
    data_table.column("cause", "Why", has_data: false),
  ]
  live table = data_table.table(@rows, row => row.id, @columns)

  <data_table.Table table={@table} label="To book by hand">
    view cell(row, field) {
      SetApart { request, cause } = apart.get(row.position) else return
      match field {
        "where" => <Place request={request}/>
        "deadline" => "{days.medium(request.facts.deadline())}"
        else => <span class="cause">{cause.text}</span>
      }
    }
  </data_table.Table>
  <data_table.Footer table={@table}/>
}
