// How a case is summed up, wherever it's listed.
import ../../src/progress { Status }
import ./wording

pub view StatusBadge(status: Status) {
  <span class="badge {tone(status)}">{wording.status(status)}</span>
}

table tone(status: Status) -> Literal {
  :investigating       => "hue-5"
  :sent_back or :awaiting_approval or :awaiting_fix => "warning"
  :proving             => "primary"
  :ready               => "success"
  :closed or :canceled => "muted"
}
