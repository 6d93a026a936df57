// Refusing a decision about a case that comes from a screen which is out of date.
import calls { Seen }
import ./case { Case }
import ./case_store
import ./evidence
import ./state { State }

// What a person had in front of them when they decided something about a case. It leaves out the
// clean batches, since one more of those is no reason to think again.
pub data Review { key number: Int, revision: Int, recurrence_ids: List<Int> }

// Whether a screen has the case as it now is, with all of its recurrences and no others.
pub spec fn is_current(shown: Review, db: State) -> Bool {
  saved = db.cases.row(shown.number) else return false
  shown.revision == saved.revision
    and if saved.fix() is some(fix) {
      shown.recurrence_ids
        == db.batches_on(saved.problem.machine_id)
          .filter(it => evidence.is_recurrence(fix, it))
          .map(it => it.id)
    } else {
      shown.recurrence_ids.is_empty()
    }
}

pub fn review(db: State, saved: Case) -> Review {
  claim if db.cases.row(saved.number) == saved { is_current(result, db) }

  recurrences = saved.recurrences(db.batches_on(saved.problem.machine_id))
  Review {
    number: saved.number,
    revision: saved.revision,
    recurrence_ids: recurrences.map(it => it.id),
  }
}

// Returns the case, if it's still open and still as the person saw it.
pub fn reviewed(db: State, seen: Seen<Review>) -> Case {
  claim succeeds
    == (db.cases.row(seen.value.number) is some(stored)
      and stored.is_open()
      and is_current(seen.value, db))

  saved = case_store.find_open(db, seen.value.number)
  current = review(db, saved)
  if current.revision == seen.value.revision
      and current.recurrence_ids.any(id => not seen.value.recurrence_ids.has(id)) {
    seen.check_unchanged(
      current,
      "The symptom has come back since you opened this screen. Look at the batches again.",
    )
  }

  seen.check_unchanged(current)
  saved
}
