// A case, as it's saved.
import time { Date }
import ./evidence { Problem }
import ./prose { Prose }
import ./signature { Signature }

// `fixed_on` is none until the fix has been made.
pub data Plan { cause: Prose, fix: Prose, fixed_on: Date? }

// How many trouble-free batches will count as proof.
pub type Target = Int where 1 <= it <= 500, "Enter a number from 1 to 500."

pub data Approval { target: Target, signed: Signature }

pub type Stage =
  | investigating
  | proposed(Plan)
  | sent_back(Plan, Prose)
  | approved(Plan, Approval)
  | canceled

pub data Case {
  number: Int,
  problem: Problem,
  description: Prose,
  opened: Signature,
  stage: Stage = :investigating,
  authors: List<Text> = [],  // everyone who has written any version of the plan
  revision: Int = 0,         // This goes up with each change.
}

pub fn Case.is_open(self) -> Bool { @stage is not :canceled }

pub fn Case.plan(self) -> Plan? {
  match @stage {
    :proposed(plan) | :sent_back(plan, _) | :approved(plan, _) => plan
    :investigating | :canceled => none
  }
}

pub fn Case.approval(self) -> Approval? {
  match @stage {
    :approved(_, approval) => approval
    else => none
  }
}

// A step keeps all that was written in it, so the history outlasts any later change to the case.
pub type Step =
  | opened(Prose)
  | commented(Prose)
  | proposed(Plan)
  | sent_back(Prose)
  | approved(Target)
  | fixed(Date)
  | canceled(Prose)

pub data Event { step: Step, signed: Signature }
