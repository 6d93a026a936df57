// Which batches prove a fix, and which show that it has failed. The batches may come in any order,
// since one can be logged days after it was made.
import time { Date }
import ./batch { Batch }

// A symptom on a machine, which is what a case is about.
pub data Problem { machine_id: Int, symptom_id: Int }

pub data Fix { problem: Problem, made_on: Date }

// The batches in which the symptom has come back since the fix.
pub fn recurrences(fix: Fix, batches: [Batch]) -> List<Batch> {
  claim result == batches.filter(it => is_recurrence(fix, it))

  batches.filter(it => follows(fix, it) and it.shows(fix.problem.symptom_id))
}

// The batches that count as proof.
pub fn clean_run(fix: Fix, batches: [Batch]) -> List<Batch> {
  claim result == batches.filter(it => is_proof(fix, it, batches))

  // No batch counts twice.
  claim if batches.all_distinct(it => it.id) { result.all_distinct(it => it.id) }

  // A faulty batch is never offered as proof.
  claim every counted in result {
    every sighting in counted.sightings { sighting.symptom_id != fix.problem.symptom_id }
  }

  // While the latest word from the machine is bad, the count is zero.
  claim every bad in batches {
    if is_recurrence(fix, bad)
        and batches.all(it => it.machine_id != bad.machine_id or it.made_on <= bad.made_on) {
      result.is_empty()
    }
  }

  start = last_reset(fix, batches)

  // Being after every recurrence is the same as being after the last.
  prove every it in batches {
    is_proof(fix, it, batches) == (follows(fix, it) and it.made_on > start)
  }

  batches.filter(it => follows(fix, it) and it.made_on > start)
}

// The size of `clean_run`, without copying its batches.
pub fn clean_count(fix: Fix, batches: [Batch]) -> Int {
  claim result == clean_run(fix, batches).size

  start = last_reset(fix, batches)
  batches.count(it => follows(fix, it) and it.made_on > start)
}

// Whether a batch says anything about the fix, for or against.
pub fn follows(fix: Fix, made: Batch) -> Bool {
  made.voiding is none and made.machine_id == fix.problem.machine_id and made.made_on > fix.made_on
}

// The day of the latest recurrence, or else of the fix.
pub fn last_reset(fix: Fix, batches: [Batch]) -> Date {
  claim result >= fix.made_on
  claim every it in batches {
    if is_recurrence(fix, it) { it.made_on <= result }
  }

  claim result == fix.made_on
    or any it in batches { is_recurrence(fix, it) and it.made_on == result }

  var latest = fix.made_on
  for made in batches {
    if follows(fix, made) and made.shows(fix.problem.symptom_id) and made.made_on > latest {
      latest = made.made_on
    }
  }

  latest
}

// ## The rules, as the brief gives them
// These share no code with the functions above, so that one slip can't change both.

pub spec fn is_after_fix(fix: Fix, made: Batch) -> Bool {
  fix.problem.machine_id == made.machine_id and fix.made_on < made.made_on and made.voiding is none
}

pub spec fn has_symptom(fix: Fix, made: Batch) -> Bool {
  any sighting in made.sightings { sighting.symptom_id == fix.problem.symptom_id }
}

pub spec fn is_recurrence(fix: Fix, made: Batch) -> Bool {
  is_after_fix(fix, made) and has_symptom(fix, made)
}

pub spec fn is_voided_recurrence(fix: Fix, made: Batch) -> Bool {
  made.voiding is not none and is_recurrence(fix, Batch { ..made, voiding: none })
}

pub spec fn is_proof(fix: Fix, made: Batch, batches: [Batch]) -> Bool {
  is_after_fix(fix, made) and every other in batches {
    if is_recurrence(fix, other) { other.made_on < made.made_on }
  }
}
