// How a batch is drawn in a table.
import locale
import ../../src/batch_log { BatchRow }

pub view BatchCell(batch: BatchRow, field: Str) {
  match field {
    "number" => <a class="row-link code" class.void={batch.is_void} href="/batches/{batch.id}">
      {batch.number}
    </a>
    "machine" => "{batch.machine}"
    "made_on" => "{locale.date(batch.made_on)}"
    "symptoms" => <Symptoms batch={batch}/>
    "logged_by" => "{batch.logged_by}"
    else => <span class="muted">{batch.note}</span>
  }
}

view Symptoms(batch: BatchRow) {
  <span class="badges">
    if batch.is_void {
      <span class="badge">"Voided"</span>
    } else if batch.symptoms.is_empty() {
      <span class="muted">"None"</span>
    } else {
      for symptom in batch.symptoms { <span class="badge danger">{symptom}</span> }
    }
  </span>
}
