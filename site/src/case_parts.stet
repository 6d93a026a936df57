// How a case is summed up, wherever it's listed.
import locale
import ../../src/batch_log { BatchRow }
import ../../src/case_list { CaseRow }
import ../../src/evidence { Problem }
import ../../src/progress { Progress, Status }
import ./wording

pub view StatusBadge(status: Status) {
  <span class="badge {tone(status)}">{wording.status(status)}</span>
}

table tone(status: Status) -> Literal {
  :investigating              => "hue-4"
  :sent_back or :awaiting_approval or :awaiting_fix or :needs_assessment => "warning"
  :proving                    => "primary"
  :ready                      => "success"
  :came_back or :proof_voided => "danger"
  :closed or :canceled        => "muted"
}

// This draws nothing until the plan is approved.
pub view Meter(progress: Progress) {
  target = progress.target else return

  <span class="meter">
    <progress
      aria-label="Trouble-free batches"
      value={min(progress.count, target)}
      max={target}
    ></progress>
    <span>{wording.count(progress)}</span>
  </span>
}

// Links to batches that had the symptom.
pub view FaultyBatches(batches: [BatchRow]) {
  for batch in batches {
    <a class="badge danger wraps" href="/batches/{batch.id}">
      "{batch.number}, {locale.date(batch.made_on)}"
    </a>
  }
}

pub fn needs_follow_up(row: CaseRow) -> Bool {
  row.progress.status is :came_back | :proof_voided and row.follow_up is none
}

pub fn new_case_link(problem: Problem) -> Href {
  "/cases/new?machine={problem.machine_id}&symptom={problem.symptom_id}"
}
