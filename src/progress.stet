// How far a case has come. This is worked out whenever it's asked for, so it's never out of date.
import time { Date }
import ./batch { Batch }
import ./case { Case }
import ./evidence

pub type Status =
  | investigating
  | sent_back
  | awaiting_approval
  | awaiting_fix
  | proving
  | ready
  | closed
  | came_back     // It's closed, and a recurrence has been logged since.
  | proof_voided  // It's closed, and voided batches have left it short of its proof.
  | canceled

pub data Progress {
  status: Status,
  count: Int,                  // how many batches prove the fix
  target: Int?,                // none until the plan is approved
  came_back_on: Date? = none,  // the latest of the recurrences that were logged after it closed
}

// `batches` has to have all that were made on the case's machine.
pub fn of(saved: Case, batches: [Batch]) -> Progress {
  // A closed case is flagged exactly when there's a recurrence that its closer didn't know of.
  claim (result.status is :came_back)
    == (saved.closure() is some(end) and saved.fix() is some(fix_made) and any made in batches {
      evidence.is_recurrence(fix_made, made) and not end.recurrence_ids.has(made.id)
    })

  // A case is shown as ready exactly when it has the proof that its approver asked for.
  claim (result.status is :ready)
    == (saved.stage is :approved(_, approval)
      and saved.fix() is some(fix_made)
      and evidence.clean_run(fix_made, batches).size >= approval.target)

  target: Int? = saved.approval()?.target
  if latest_since_closing(saved, batches) is some(day) {
    return Progress { status: :came_back, count: 0, target, came_back_on: day }
  }

  var count = saved.fix().map(fix => evidence.clean_count(fix, batches)) else 0
  if saved.closure() is some(closure) { count = min(count, closure.proof_ids.size) }
  Progress { status: status(saved, count), count, target }
}

fn latest_since_closing(saved: Case, batches: [Batch]) -> Date? {
  closure = try saved.closure()
  unknown = saved.recurrences(batches).filter(it => not closure.recurrence_ids.has(it.id))
  unknown.map(it => it.made_on).max()
}

fn status(saved: Case, count: Int) -> Status {
  match saved.stage {
    :investigating => :investigating
    :sent_back(_, _) => :sent_back
    :proposed(_) => :awaiting_approval
    :approved(plan, _) if plan.fixed_on is none => :awaiting_fix
    :approved(_, approval) => if count < approval.target { :proving } else { :ready }
    :closed(_, approval, _) => if count < approval.target { :proof_voided } else { :closed }
    :canceled => :canceled
  }
}
