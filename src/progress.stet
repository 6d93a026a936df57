// How far a case has come. This is worked out whenever it's asked for, so it's never out of date.
import ./batch { Batch }
import ./case { Case }
import ./evidence

pub type Status =
  | investigating
  | sent_back
  | awaiting_approval
  | awaiting_fix
  | proving
  | ready
  | closed
  | canceled

// `count` is how many batches prove the fix, and `target` is none until the plan is approved.
pub data Progress { status: Status, count: Int, target: Int? }

// `batches` has to have all that were made on the case's machine.
pub fn of(saved: Case, batches: [Batch]) -> Progress {
  count = saved.fix().map(fix => evidence.clean_count(fix, batches)) else 0
  Progress {
    status: status(saved, count),
    count: saved.closure().map(closure => closure.proof_ids.size) else count,
    target: saved.approval()?.target,
  }
}

fn status(saved: Case, count: Int) -> Status {
  match saved.stage {
    :investigating => :investigating
    :sent_back(_, _) => :sent_back
    :proposed(_) => :awaiting_approval
    :approved(plan, _) if plan.fixed_on is none => :awaiting_fix
    :approved(_, approval) => if count < approval.target { :proving } else { :ready }
    :closed(_, _, _) => :closed
    :canceled => :canceled
  }
}
