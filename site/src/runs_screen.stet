// Every run of a checklist. The search, the filter, the order and the page are in the address.
import locale
import extra/data_table { DataTable, FilterOption, Query, column }
import ../../src/checklists
import ../../src/run_log
import ../../src/runs { Status }
import ./layout { ChecklistLayout }
import ./run_parts { StatusBadge, status_label }

view RunsScreen(
  id: Text,
  edit search: Text = "",
  edit filter: Text = "",
  edit sort: Text = "",
  edit page: Int = 1,
  edit page_size: Int = 25,
) at "/checklists/{id}/runs" in ChecklistLayout {
  live checklist = await Server.checklists.summary(id)
  live found = await Server.run_log.list(id, Query {
    search: @search,
    filter: @filter,
    sort: @sort,
    page: @page,
    page_size: @page_size,
  })

  live query = Query {
    search: @search,
    filter: @filter,
    sort: @sort,
    page: @page,
    page_size: @page_size,
  }

  live statuses = Status.all.map(it => FilterOption { value: it.name, label: status_label(it) })
  live columns = [
    column("delivery", "Delivery", cell_class: "wrap"),
    column("started_at", "Started"),
    column("status", "Status", options: @statuses),
    column("catches", "Catches"),
    column("mistakes", "Slipped through"),
  ]
  live table = data_table.table(
    @found.rows,
    run => "{run.number}",
    @columns,
    @query,
    default_sort: "-started_at",
    server_total: @found.total,
    is_loading: @found.query != @query,
    on.query: (@search, @filter, @sort, @page, @page_size) = value.parts(),
  )

  <title>"Runs · {@checklist.name}"</title>
  <header>
    <hgroup>
      <h1>"Runs"</h1>
      <p>"Every delivery that has been checked, with the lines as they were at the time."</p>
    </hgroup>
  </header>
  <DataTable
    table={@table}
    label="All runs"
    empty="No runs yet. Start one from the Checklist screen."
  >
    view cell(run, field) {
      match field {
        "delivery" => <a class="row-link" href="/checklists/{id}/runs/{run.number}">
          {run.delivery}
        </a>
        "started_at" => <span class="muted">
          "{locale.moment_date(run.started_at)} · {run.started_by}"
        </span>
        "status" => <StatusBadge status={run.status}/>
        "catches" => <Tally count={run.catches} tone="warning"/>
        else => <Tally count={run.mistakes} tone="danger"/>
      }
    }
  </DataTable>
}

view Tally(count: Int, tone: Literal) {
  if count == 0 {
    <span class="badge zero">"0"</span>
  } else {
    <span class="badge {tone}">"{count}"</span>
  }
}
