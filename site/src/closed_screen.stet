// The closed requests. They pile up for years, so the server sends a page at a time.
import extra/data_table { Query }
import ../../share/days
import ../../src/desk
import ./layout { Shell }

view ClosedScreen(
  edit search: Text = "",
  edit page: Int = 1,
  edit page_size: Int = 25,
) at "/desk/closed" in Shell {
  live found =
    await Server.desk.closed_requests(Query { search: @search, page: @page, page_size: @page_size })
  live query = Query { search: @search, page: @page, page_size: @page_size }
  live columns = [
    data_table.column("title", "Where", sortable: false),
    data_table.column("outcome", "Outcome", sortable: false),
    data_table.column("closed_on", "Closed", sortable: false),
    data_table.column("days_open", "Days open", sortable: false),
  ]
  live table = data_table.table(
    @found.rows,
    row => "{row.id}",
    @columns,
    @query,
    server_total: @found.total,
    is_loading: @found.query != @query,
    on.query: (@search, @page, @page_size) = (value.search, value.page, value.page_size),
  )

  <title>"Closed requests"</title>
  <header><h1>"Closed requests"</h1><data_table.Search table={@table}/></header>
  <data_table.Table table={@table} label="Closed requests" empty="No request has been closed yet.">
    view cell(row, field) {
      match field {
        "title" => <a class="row-link" href="/requests/{row.id}">{row.title}</a>
        "closed_on" => "{days.medium(row.closed_on.day_number())}"
        else => "{@table.cell_text(row, field)}"
      }
    }
  </data_table.Table>
  <data_table.Footer table={@table}/>
}
