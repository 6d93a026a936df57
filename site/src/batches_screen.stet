// Where operators log batches, above the log itself.
import extra/data_table { DataTable, FilterOption, Query, column }
import ../../src/batch_log
import ../../src/batches
import ../../src/lists { Listed }
import ./batch_cells { BatchCell }
import ./batch_form { BatchForm }
import ./choices { in_use }
import ./layout { Shell }

view BatchesScreen(
  edit search: Text = "",
  edit filter: Text = "",
  edit sort: Text = "",
  edit page: Int = 1,
  edit page_size: Int = 25,
) at "/batches" in Shell {
  live known = await Server.lists.all()
  live today = await Server.batches.today()

  // An awaited query is sent before the view is drawn, so it can't be given `@query`.
  live found = await Server.batch_log.page(query_of(@search, @filter, @sort, @page, @page_size))
  live query = query_of(@search, @filter, @sort, @page, @page_size)
  live columns = [
    column("number", "Batch"),
    column("made_on", "Made"),
    column("machine", "Machine", sortable: false, options: filter_options(@known.machines)),
    column("symptoms", "Symptoms", sortable: false, options: filter_options(@known.symptoms)),
    column("logged_by", "Logged by", sortable: false),
    column("note", "Note", sortable: false, cell_class: "wrap wide-only"),
  ]
  live table = data_table.table(
    @found.rows,
    row => "{row.id}",
    @columns,
    @query,
    default_sort: "-made_on",
    server_total: @found.total,
    is_loading: @found.query != @query,
    on.query: (@search, @filter, @sort, @page, @page_size) = value.parts(),
  )

  <title>"Batches"</title>
  <header>
    <hgroup>
      <h1>"Batches"</h1>
      <p>"Log every batch. The trouble-free ones are what prove a fix."</p>
    </hgroup>
  </header>
  if in_use(@known.machines).is_empty() {
    <p class="alert">"A quality manager has to list the machines before a batch can be logged."</p>
  } else {
    <BatchForm known={@known} today={@today}/>
  }
  <DataTable table={@table} label="Batches" empty="No batch has been logged yet.">
    view cell(batch, field) { <BatchCell batch={batch} field={field}/> }
  </DataTable>
}

fn query_of(search: Str, filter: Str, sort: Str, page: Int, page_size: Int) -> Query {
  Query { search, filter, sort, page, page_size }
}

fn filter_options(entries: [Listed]) -> List<FilterOption> {
  entries.map(listed => FilterOption { value: "{listed.id}", label: listed.name })
}
