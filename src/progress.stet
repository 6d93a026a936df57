// How far a case has come. This is worked out whenever it's asked for, so it's never out of date.
import time { Date }
import ./batch { Batch }
import ./case { Case }
import ./evidence
import ./state { State }

pub type Status =
  | investigating
  | sent_back
  | awaiting_approval
  | awaiting_fix
  | needs_assessment
  | proving
  | ready
  | closed
  | came_back     // It's closed, and a recurrence has been logged since.
  | proof_voided  // It's closed, and voided batches have left it short of its proof.
  | canceled

pub data Progress {
  status: Status,
  count: Int,                  // how many batches prove the fix
  target: Int?,                // none until the plan is approved
  came_back_on: Date? = none,  // the latest of the recurrences that were logged after it closed
}

// `batches` has to have all that were made on the case's machine.
pub fn of(saved: Case, batches: [Batch]) -> Progress {
  claim is_true_of(result, saved, batches)

  // No case is shown as ready, or as having held, without the proof that its approver and each of
  // its assessors asked for.
  claim if result.status is :ready | :closed {
    saved.approval() is some(approval)
      and proof_count(saved, batches) >= approval.target
      and every it in approval.assessments { proof_count(saved, batches) >= it.target }
  }

  // Nor as ready while nobody has answered for one of its recurrences.
  claim if result.status is :ready {
    saved.approval() is some(approval) and saved.fix() is some(fix) and every made in batches {
      if evidence.is_recurrence(fix, made) { approval.has_assessed(made.id) }
    }
  }

  target = saved.approval()?.needed()
  if latest_since_closing(saved, batches) is some(day) {
    return Progress { status: :came_back, count: 0, target, came_back_on: day }
  }

  var count = saved.fix().map(fix => evidence.clean_count(fix, batches)) else 0
  if saved.closure() is some(closure) { count = min(count, closure.proof_ids.size) }
  Progress { status: status(saved, count, batches), count, target }
}

fn latest_since_closing(saved: Case, batches: [Batch]) -> Date? {
  closure = try saved.closure()
  unknown = saved.recurrences(batches).filter(it => not closure.recurrence_ids.has(it.id))
  unknown.map(it => it.made_on).max()
}

fn status(saved: Case, count: Int, batches: [Batch]) -> Status {
  match saved.stage {
    :investigating => :investigating
    :sent_back(_, _) => :sent_back
    :proposed(_) => :awaiting_approval
    :approved(plan, _) if plan.fixed_on is none => :awaiting_fix
    :approved(_, _) if not saved.to_assess(batches).is_empty() => :needs_assessment
    :approved(_, approval) => if count < approval.needed() { :proving } else { :ready }
    :closed(_, approval, _) => if count < approval.needed() { :proof_voided } else { :closed }
    :canceled => :canceled
  }
}

// ## What people have to be shown

pub spec fn is_true_of(shown: Progress, saved: Case, batches: [Batch]) -> Bool {
  shown.status == true_status(saved, batches)
    and shown.count == true_count(saved, batches)
    and shown.target == saved.approval()?.needed()
    and if shown.came_back_on is some(day) {
      (any made in batches { is_news(saved, made) and made.made_on == day })
        and every made in batches {
          if is_news(saved, made) { made.made_on <= day }
        }
    } else {
      not has_come_back(saved, batches)
    }
}

pub spec fn true_status(saved: Case, batches: [Batch]) -> Status {
  has_proof = saved.approval() is some(approval) and true_count(saved, batches) >= approval.needed()
  match saved.stage {
    :closed(_, _, _) if has_come_back(saved, batches) => :came_back
    :closed(_, _, _) => if has_proof { :closed } else { :proof_voided }
    :approved(_, _) if batches.any(made => saved.has_to_assess(made)) => :needs_assessment
    :approved(_, _) if has_proof => :ready
    :approved(plan, _) => if plan.fixed_on is none { :awaiting_fix } else { :proving }
    :proposed(_) => :awaiting_approval
    :sent_back(_, _) => :sent_back
    :investigating => :investigating
    :canceled => :canceled
  }
}

// A closed case's count never rises past the number of batches that it was closed on.
pub spec fn true_count(saved: Case, batches: [Batch]) -> Int {
  :closed(_, _, closure) = saved.stage else return proof_count(saved, batches)
  if has_come_back(saved, batches) {
    0
  } else {
    min(proof_count(saved, batches), closure.proof_ids.size)
  }
}

spec fn proof_count(saved: Case, batches: [Batch]) -> Int {
  fix = saved.fix() else return 0
  batches.count(made => evidence.is_proof(fix, made, batches))
}

pub spec fn has_come_back(saved: Case, batches: [Batch]) -> Bool {
  any made in batches { is_news(saved, made) }
}

// Whether this is a recurrence that the case's closer didn't know of.
pub spec fn is_news(saved: Case, made: Batch) -> Bool {
  saved.stage is :closed(_, _, closure)
    and saved.fix() is some(fix)
    and evidence.is_recurrence(fix, made)
    and not closure.recurrence_ids.has(made.id)
}

pub proof fn proof_voided_is_no_false_alarm(db: State, saved: Case, batches: [Batch]) {
  require db.holds(saved) and db.has_just(batches, saved.problem.machine_id)

  spec closed_on = saved.closure()?.proof_ids else []
  spec has_lost_one = any id in closed_on { db.batches.row(id)?.voiding is not none }

  // A case reads "Proof voided" only if a batch that it was closed on has been voided.
  claim if true_status(saved, batches) is :proof_voided { has_lost_one }

  if saved.fix() is some(fix) and not has_lost_one and not has_come_back(saved, batches) {
    run = batches.filter(made => evidence.is_proof(fix, made, batches))
    prove every id in closed_on {
      db.batches.row(id) is some(made)
        and batches.has(made)
        and evidence.is_proof(fix, made, batches)
    }

    pigeonhole(closed_on, id => id, run.map(made => made.id))
  }
}
