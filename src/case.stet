// A case, as it's saved.
import time { Date }
import ./batch { Batch }
import ./evidence { Fix, Problem }
import ./guide { Guide }
import ./prose { Prose }
import ./signature { Signature }

// `fixed_on` is none until the fix has been made.
pub data Plan { cause: Prose, fix: Prose, fixed_on: Date? }

// How many trouble-free batches will count as proof.
pub type Target = Int where 1 <= it <= 500, "Enter a number from 1 to 500."

// A manager has looked at these recurrences, and kept the plan with this number of batches.
pub data Assessment { batch_ids: List<Int>, target: Target, signed: Signature }

// `target` stays as the approver signed it. The assessments are in here so that they lapse with it.
pub data Approval { target: Target, signed: Signature, assessments: List<Assessment> = [] }

// How many trouble-free batches the case needs now.
pub fn Approval.needed(self) -> Int {
  claim result >= @target and every it in @assessments { result >= it.target }
  claim result == @target or any it in @assessments { result == it.target }

  max(@target, @assessments.map(it => it.target).max() else @target)
}

pub fn Approval.assessed_ids(self) -> Set<Int> {
  claim every id: Int { result.has(id) == @has_assessed(id) }

  Set.of(@assessments.flat_map(it => it.batch_ids))
}

pub spec fn Approval.has_assessed(self, batch_id: Int) -> Bool {
  any it in @assessments { it.batch_ids.has(batch_id) }
}

// The batches that proved the fix, and the recurrences that were known when the case was closed.
pub data Closure { proof_ids: List<Int>, recurrence_ids: List<Int>, signed: Signature }

pub type Stage =
  | investigating
  | proposed(Plan)
  | sent_back(Plan, Prose)
  | approved(Plan, Approval)
  | closed(Plan, Approval, Closure)
  | canceled

pub data Case {
  number: Int,
  problem: Problem,
  description: Prose,
  opened: Signature,
  stage: Stage = :investigating,
  authors: List<Text> = [],  // everyone who has written any version of the plan, in any case
  revision: Int = 0,         // This goes up with each change.
}

pub fn Case.is_open(self) -> Bool { not (@stage is :closed(_, _, _) | :canceled) }

pub fn Case.plan(self) -> Plan? {
  match @stage {
    :proposed(plan) | :sent_back(plan, _) | :approved(plan, _) | :closed(plan, _, _) => plan
    :investigating | :canceled => none
  }
}

pub fn Case.approval(self) -> Approval? {
  match @stage {
    :approved(_, approval) | :closed(_, approval, _) => approval
    else => none
  }
}

pub fn Case.closure(self) -> Closure? {
  if @stage is :closed(_, _, closure) { closure } else { none }
}

// This is none until the fix has been made.
pub fn Case.fix(self) -> Fix? { Fix { problem: @problem, made_on: try @plan()?.fixed_on } }

pub fn Case.recurrences(self, batches: [Batch]) -> List<Batch> {
  fix = @fix() else return []
  evidence.recurrences(fix, batches)
}

// The recurrences that stop the case from closing until they're assessed.
pub fn Case.to_assess(self, batches: [Batch]) -> List<Batch> {
  claim result == batches.filter(it => @has_to_assess(it))
  claim result.is_empty() == every made in batches { not @has_to_assess(made) }

  :approved(_, approval) = @stage else return []
  (fix, assessed) = (@fix() else return [], approval.assessed_ids())
  batches.filter(
    it => evidence.follows(fix, it) and it.shows(fix.problem.symptom_id) and not assessed.has(it.id)
  )
}

pub spec fn Case.has_to_assess(self, made: Batch) -> Bool {
  @stage is :approved(_, approval)
    and @fix() is some(fix)
    and evidence.is_recurrence(fix, made)
    and not approval.has_assessed(made.id)
}

// The rules and the code both read a case through the methods above, so only this would notice a
// slip in one.
pub proof fn methods_match_the_stage(
  saved: Case,
  plan: Plan,
  approval: Approval,
  closure: Closure,
) {
  spec is_closed = saved.stage == :closed(plan, approval, closure)
  spec is_approved = is_closed or saved.stage == :approved(plan, approval)
  claim if is_closed { saved.closure() == closure and not saved.is_open() }
  claim if is_approved { saved.approval() == approval }
  claim if is_approved or saved.stage == :proposed(plan) { saved.plan() == plan }
  claim if saved.stage is :sent_back(refused, _) { saved.plan() == refused }
  claim if saved.plan()?.fixed_on is some(day) {
    saved.fix() == Fix { problem: saved.problem, made_on: day }
  } else {
    saved.fix() is none
  }

  claim (saved.plan() is none) == (saved.stage is :investigating | :canceled)
  claim (saved.approval() is not none) == (saved.stage is :approved(_, _) | :closed(_, _, _))
  claim (saved.closure() is not none) == (saved.stage is :closed(_, _, _))
  claim saved.is_open() == (saved.closure() is none and saved.stage != :canceled)
}

// What the log suggested at the moment of an approval, and any reason that its approver gave.
pub data Basis { guide: Guide, reason: Prose? }

// A step keeps all that was written in it, so the history outlasts any later change to the case.
pub type Step =
  | opened(Prose)
  | commented(Prose)
  | proposed(Plan)
  | taken_from(number: Int, plan: Plan)  // the closed case, and the plan as this case was given it
  | sent_back(Prose)
  | approved(Target)  // Only approvals from before there was a guide have this.
  | approved_on(Target, Basis)
  | fixed(Date)
  | assessed(batch_ids: List<Int>, reason: Prose, target: Target)
  | closed(count: Int)
  | canceled(Prose)

// The day that this step gave for the fix, if any.
pub fn Step.fixed_on(self) -> Date? {
  match self {
    :proposed(plan) | :taken_from(_, plan) => plan.fixed_on
    :fixed(day) => day
    else => none
  }
}

pub data Event { step: Step, signed: Signature }
