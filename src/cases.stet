// Opening, discussing and canceling a case.
import calls { Seen }
import server/backend { Tx }
import ../share/case_names { case_name }
import ./access
import ./case { Case }
import ./case_store
import ./evidence { Problem }
import ./lists
import ./prose { Prose }
import ./reviews { Review }
import ./roles { Role }
import ./signature { sign }
import ./state { State }

export mutation open(
  edit db: State,
  edit tx: Tx,
  machine_id: Int,
  symptom_id: Int,
  description: Prose,
) -> Int {
  spec is_first = every other: Int {
    if (old db).cases.row(other) is some(saved) and saved.is_open() {
      saved.problem != Problem { machine_id, symptom_id }
    }
  }

  claim succeeds
    == (tx.role >= Role.investigator.rank()
      and lists.is_in_use(old db, machine_id)
      and lists.is_reportable(old db, machine_id, symptom_id)
      and is_first)

  access.permit(tx.role, :investigate)
  lists.check_machine(db, machine_id)
  lists.check_symptom(db, machine_id, symptom_id)
  if db.cases.find(it => it.open, (machine_id, symptom_id)) is some((other, _)) {
    fail calls.invalid("{case_name(other)} is already open for that symptom on that machine.")
  }

  number = db.cases.size() + 1
  new = Case { number, problem: Problem { machine_id, symptom_id }, description, opened: sign(tx) }
  db.cases.insert(number, new)
  case_store.add_to_history(edit db, tx, number, :opened(description))
  number
}

export mutation comment(edit db: State, edit tx: Tx, number: Int, text: Prose) {
  case_store.add_to_history(edit db, tx, case_store.find(db, number).number, :commented(text))
}

// For a case that shouldn't have been opened. It never counts as closed.
export mutation cancel(edit db: State, edit tx: Tx, seen: Seen<Review>, reason: Prose) {
  access.permit(tx.role, :decide)
  saved = reviews.reviewed(db, seen)
  case_store.save(edit db, tx, Case { ..saved, stage: :canceled }, :canceled(reason))
}
