// Finding a case, and saving a step of it with its line in the history.
import calls
import server/backend { Tx }
import ../share/case_names { case_name }
import ./case { Case, Event, Step }
import ./signature { sign }
import ./state { State }

pub fn find(db: State, number: Int) -> Case {
  saved = db.cases.get(number) else fail calls.not_found("There's no such case.")
  if saved.number != number { panic("a case is saved under its own number") }
  saved
}

pub fn find_open(db: State, number: Int) -> Case {
  saved = find(db, number)
  if not saved.is_open() { fail calls.invalid("{case_name(number)} is no longer open.") }
  saved
}

// Saves a changed case, with the step that changed it.
pub fn save(edit db: State, tx: Tx, changed: Case, step: Step) {
  db.cases.put(changed.number, Case { ..changed, revision: changed.revision + 1 })
  add_to_history(edit db, tx, changed.number, step)
}

pub fn add_to_history(edit db: State, tx: Tx, number: Int, step: Step) {
  db.history.insert((number, db.history.count_under(number)), Event { step, signed: sign(tx) })
}
