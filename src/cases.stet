// Opening, discussing and canceling a case, and what every other step of a case shares.
import calls { Seen }
import time { Date }
import server/backend { Tx }
import ../share/case_names { case_name }
import ./access
import ./batch { Batch }
import ./case { Case, Event, Step }
import ./evidence { Problem }
import ./guide { Guide }
import ./lists
import ./prose { Prose }
import ./roles { Role }
import ./signature { sign }
import ./state { State }

export mutation open(
  edit db: State,
  edit tx: Tx,
  machine_id: Int,
  symptom_id: Int,
  description: Prose,
) -> Int {
  spec is_first = every other: Int {
    if (old db).cases.row(other) is some(saved) and saved.is_open() {
      saved.problem != Problem { machine_id, symptom_id }
    }
  }

  claim succeeds
    == (tx.role >= Role.investigator.rank()
      and lists.is_in_use(old db, machine_id)
      and lists.is_reportable(old db, machine_id, symptom_id)
      and is_first)

  access.permit(tx.role, :investigate)
  lists.check_machine(db, machine_id)
  lists.check_symptom(db, machine_id, symptom_id)
  if db.cases.find(it => it.open, (machine_id, symptom_id)) is some((other, _)) {
    fail calls.invalid("{case_name(other)} is already open for that symptom on that machine.")
  }

  number = db.cases.size() + 1
  new = Case { number, problem: Problem { machine_id, symptom_id }, description, opened: sign(tx) }
  db.cases.insert(number, new)
  add_to_history(edit db, tx, number, :opened(description))
  number
}

export mutation comment(edit db: State, edit tx: Tx, number: Int, text: Prose) {
  add_to_history(edit db, tx, find(db, number).number, :commented(text))
}

// For a case that shouldn't have been opened. It never counts as closed.
export mutation cancel(edit db: State, edit tx: Tx, seen: Seen<Review>, reason: Prose) {
  access.permit(tx.role, :decide)
  saved = reviewed(db, seen)
  save(edit db, tx, Case { ..saved, stage: :canceled }, :canceled(reason))
}

// What a person had in front of them when they decided something about a case. It leaves out the
// clean batches, since one more of those is no reason to think again.
pub data Review { key number: Int, revision: Int, recurrence_ids: List<Int> }

// Whether a screen has the case as it now is, with all of its recurrences and no others.
pub spec fn is_current(shown: Review, db: State) -> Bool {
  saved = db.cases.row(shown.number) else return false
  shown.revision == saved.revision
    and if saved.fix() is some(fix) {
      shown.recurrence_ids
        == db.batches_on(saved.problem.machine_id)
          .filter(it => evidence.is_recurrence(fix, it))
          .map(it => it.id)
    } else {
      shown.recurrence_ids.is_empty()
    }
}

pub fn review(db: State, saved: Case) -> Review {
  claim if db.cases.row(saved.number) == saved { is_current(result, db) }

  recurrences = saved.recurrences(db.batches_on(saved.problem.machine_id))
  Review {
    number: saved.number,
    revision: saved.revision,
    recurrence_ids: recurrences.map(it => it.id),
  }
}

// Returns the case, if it's still open and still as the person saw it.
pub fn reviewed(db: State, seen: Seen<Review>) -> Case {
  claim succeeds
    == (db.cases.row(seen.value.number) is some(stored)
      and stored.is_open()
      and is_current(seen.value, db))

  saved = find_open(db, seen.value.number)
  current = review(db, saved)
  if current.revision == seen.value.revision
      and current.recurrence_ids.any(id => not seen.value.recurrence_ids.has(id)) {
    seen.check_unchanged(
      current,
      "The symptom has come back since you opened this screen. Look at the batches again.",
    )
  }

  seen.check_unchanged(current)
  saved
}

// `batches` has to have all that were made on the case's machine.
pub fn guide_to(saved: Case, batches: [Batch], today: Date) -> Guide {
  guide.of(saved.problem, saved.plan()?.fixed_on else today, batches)
}

// Whether these are the figures of the whole log, up to the day of the fix, or else up to today.
pub spec fn is_true_guide(shown: Guide, saved: Case, db: State, today: Date) -> Bool {
  last_day = if saved.fix() is some(fix) { fix.made_on } else { today }
  guide.is_true_of(shown, saved.problem, last_day, db.batches_on(saved.problem.machine_id))
}

pub fn find(db: State, number: Int) -> Case {
  saved = db.cases.get(number) else fail calls.not_found("There's no such case.")
  if saved.number != number { panic("a case is saved under its own number") }
  saved
}

pub fn find_open(db: State, number: Int) -> Case {
  saved = find(db, number)
  if not saved.is_open() { fail calls.invalid("{case_name(number)} is no longer open.") }
  saved
}

// Saves a changed case, with the step that changed it.
pub fn save(edit db: State, tx: Tx, changed: Case, step: Step) {
  db.cases.put(changed.number, Case { ..changed, revision: changed.revision + 1 })
  add_to_history(edit db, tx, changed.number, step)
}

fn add_to_history(edit db: State, tx: Tx, number: Int, step: Step) {
  db.history.insert((number, db.history.count_under(number)), Event { step, signed: sign(tx) })
}
