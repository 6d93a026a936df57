// Every case, in a table.
import icons { Icon }
import locale
import extra/data_table { DataTable, FilterOption, Query, column }
import ../../src/account
import ../../src/case_list { CaseRow }
import ../../src/progress { Status }
import ./case_parts { Meter, StatusBadge }
import ./layout { Shell }
import ./wording

view CasesScreen(
  edit search: Text = "",
  edit filter: Text = "",
  edit sort: Text = "",
  edit page: Int = 1,
  edit page_size: Int = 25,
) at "/cases" in Shell {
  live me = await Server.account.me()
  live rows = await Server.case_list.all()
  live statuses = Status.all.map(it => FilterOption { value: it.name, label: wording.status(it) })
  live columns = [
    column("name", "Case"),
    column("symptom", "Symptom", filter: true),
    column("machine", "Machine", filter: true),
    column("progress.status", "Status", options: @statuses),
    column("proof", "Proof", has_data: false),
    column("opened.at", "Opened"),
  ]
  live query = Query {
    search: @search,
    filter: @filter,
    sort: @sort,
    page: @page,
    page_size: @page_size,
  }

  live table = data_table.table(
    @rows,
    row => row.name,
    @columns,
    @query,
    on.query: (@search, @filter, @sort, @page, @page_size) = value.parts(),
  )

  <title>"Cases"</title>
  <header>
    <hgroup>
      <h1>"Cases"</h1>
      <p>"Each follows one symptom on one machine, until later batches prove the fix."</p>
    </hgroup>
    if @me.duties.has(:investigate) {
      <a class="button primary" href="/cases/new"><Icon name={icons.plus}/>"Open a case"</a>
    }
  </header>
  <DataTable table={@table} label="Cases" empty="No case has been opened yet.">
    view cell(row, field) { <CaseCell row={row} field={field}/> }
  </DataTable>
}

view CaseCell(row: CaseRow, field: Str) {
  match field {
    "name" => <a class="row-link code" href="/cases/{row.number}">{row.name}</a>
    "symptom" => "{row.symptom}"
    "machine" => "{row.machine}"
    "progress.status" => <StatusBadge status={row.progress.status}/>
    "proof" => <Meter progress={row.progress}/>
    else => "{locale.moment_date(row.opened.at)}"
  }
}
