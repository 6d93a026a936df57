// How a case is summed up, wherever it's listed.
import ../../src/progress { Progress, Status }
import ./wording

pub view StatusBadge(status: Status) {
  <span class="badge {tone(status)}">{wording.status(status)}</span>
}

table tone(status: Status) -> Literal {
  :investigating       => "hue-5"
  :sent_back or :awaiting_approval or :awaiting_fix => "warning"
  :proving             => "primary"
  :ready               => "success"
  :closed or :canceled => "muted"
}

// This draws nothing until the plan is approved.
pub view Meter(progress: Progress) {
  target = progress.target else return

  <span class="meter">
    <progress
      aria-label="Trouble-free batches"
      value={min(progress.count, target)}
      max={target}
    ></progress>
    <span>{wording.count(progress)}</span>
  </span>
}
