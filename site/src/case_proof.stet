// The evidence for a fix: the count, a tile for each batch since, and those batches in a table.
import icons { Icon }
import locale
import time { Date }
import extra/data_table { Query, column }
import ../../src/case_file { AssessmentLine, CaseFile }
import ../../src/trail { Mark }
import ./batch_cells { BatchCell }
import ./wording

// The most tiles that are drawn for batches that were made, and again for those still to come.
const most_tiles = 40

pub view ProofSection(file: CaseFile, fixed_on: Date) {
  live progress = file.row.progress
  live to_come = if @progress.status is :came_back {
    0
  } else {
    max(0, (@progress.target else 0) - @progress.count)
  }

  live recurrences = file.review.recurrence_ids.size

  <section>
    <h2>"Batches since the fix"</h2>
    <p class="tally">
      <strong>{wording.count(@progress)}</strong>
      <span>"trouble-free"</span>
      if @recurrences > 0 {
        <span class="badge danger">{wording.recurrences(@recurrences)}</span>
      }
    </p>
    if file.since_fix is some(since) {
      <p id="rates">{wording.rates(file.guide.before, since)}</p>
    }
    <Strip fixed_on={fixed_on} marks={file.trail} to_come={@to_come}/>
    <p class="muted">
      "Only batches made on {file.row.machine} after {locale.date(fixed_on)} count, and the same symptom resets the count to zero."
      if not file.row.is_open {
        " Spare clean batches, such as those from after the closing, are left out until they're needed as proof."
      }
    </p>
    if not file.trail.is_empty() {
      <MarkTable marks={file.trail} assessments={file.assessments}/>
    }
  </section>
}

view Strip(fixed_on: Date, marks: [Mark], to_come: Int) {
  live skipped = max(0, marks.size - most_tiles)

  <div class="strip">
    <span class="start">
      <Icon name={icons.wrench}/>"Fix, {locale.date(fixed_on, :month_and_day)}"
    </span>
    if @skipped > 0 { <small class="muted">"{@skipped} earlier"</small> }
    for mark in marks[@skipped..] key mark.batch.id { <Tile mark={mark}/> }
    for _ in 0..min(to_come, most_tiles) { <span class="tile to-come"></span> }
    if to_come > most_tiles {
      <small class="muted">"and {to_come - most_tiles} more"</small>
    }
  </div>
}

view Tile(mark: Mark) {
  live label =
    "{mark.batch.number}, {locale.date(mark.batch.made_on)}: {wording.verdict(mark.verdict)}"

  <a
    class="tile is-{mark.verdict.name}"
    href="/batches/{mark.batch.id}"
    aria-label={@label}
    data-tip={@label}
  >
    match mark.verdict {
      :recurrence => <Icon name={icons.x}/>
      :counts => <Icon name={icons.check}/>
      else => <Icon name={icons.minus}/>
    }
  </a>
}

view MarkTable(marks: List<Mark>, assessments: [AssessmentLine]) {
  var query = Query { page_size: 10 }
  live columns = [
    column("batch.number", "Batch"),
    column("batch.made_on", "Made"),
    column("batch.symptoms", "Symptoms", sortable: false),
    column("verdict", "For this case"),
  ]
  live table = data_table.table(
    marks.reversed(),
    mark => "{mark.batch.id}",
    @columns,
    @query,
    on.query: @query = value,
  )

  <data_table.Table table={@table} label="Batches since the fix">
    view cell(mark, field) {
      if field.strip_prefix("batch.") is some(name) {
        <BatchCell batch={mark.batch} field={name}/>
      } else {
        <span
          class="status"
          class.success={mark.verdict is :counts}
          class.danger={mark.verdict is :recurrence}
        >
          {wording.verdict(mark.verdict)}
        </span>
        if assessments.first_where(it => it.batch_ids.has(mark.batch.id)) is some(assessment) {
          <small class="muted assessor">"Assessed by {assessment.byline.name}"</small>
        }
      }
    }
  </data_table.Table>
  if marks.size > 10 { <data_table.Footer table={@table}/> }
}
