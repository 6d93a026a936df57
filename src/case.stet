// A case, as it's saved.
import ./evidence { Problem }
import ./prose { Prose }
import ./signature { Signature }

pub type Stage = investigating | canceled

pub data Case {
  number: Int,
  problem: Problem,
  description: Prose,
  opened: Signature,
  stage: Stage = :investigating,
  revision: Int = 0,  // This goes up with each change.
}

pub fn Case.is_open(self) -> Bool { @stage is not :canceled }

// A step keeps all that was written in it, so the history outlasts any later change to the case.
pub type Step = opened(Prose) | commented(Prose) | canceled(Prose)

pub data Event { step: Step, signed: Signature }
