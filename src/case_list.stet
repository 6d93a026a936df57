// Every case, in brief.
import fields
import server/backend { User }
import ../share/case_names { case_name }
import ./account { Byline, byline }
import ./case { Case }
import ./lists
import ./progress { Progress }
import ./state { State }

pub data CaseRow {
  key number: Int,
  name: Text,
  machine: Text,
  symptom: Text,
  opened: Byline,
  progress: Progress,
}

pub CaseRow is fields.Fields

// Gives the newest first.
export query all(_user: User, db: State) -> List<CaseRow> {
  db.cases.all().reversed().map(row => row_of(db, row.value()))
}

pub fn row_of(db: State, saved: Case) -> CaseRow {
  CaseRow {
    number: saved.number,
    name: case_name(saved.number),
    machine: lists.name_of(db, saved.problem.machine_id),
    symptom: lists.name_of(db, saved.problem.symptom_id),
    opened: byline(db, saved.opened),
    progress: progress.of(saved),
  }
}
