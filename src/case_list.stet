// Every case, in brief.
import fields
import server/backend { User }
import ../share/case_names { case_name }
import ./access
import ./account { Byline, byline }
import ./batch { Batch }
import ./case { Case }
import ./evidence { Problem }
import ./lists
import ./progress { Progress }
import ./state { State }

pub data CaseRow {
  key number: Int,
  name: Text,
  problem: Problem,
  machine: Text,
  symptom: Text,
  opened: Byline,
  is_open: Bool,
  progress: Progress,
  follow_up: Int?,  // the next case about the same problem
}

pub CaseRow is fields.Fields

// Gives the newest first.
export query all(_user: User, db: State) -> List<CaseRow> {
  var by_machine = Map<Int, List<Batch>>(), rows = List<CaseRow>()
  for saved in db.cases.all().reversed().values() {
    machine_id = saved.problem.machine_id
    if not by_machine.has(machine_id) { by_machine[machine_id] = db.batches_on(machine_id) }
    rows.push(row_of(db, saved, by_machine.get(machine_id) else panic("it's just been added")))
  }

  rows
}

// The open cases whose plans this user has worked on. With this apart, `all` is the same for
// everyone, and the server runs it once for all the screens that follow it.
export query authored(user: User, db: State) -> List<Int> {
  open = db.cases.all_by(it => it.open).values()
  open.filter(saved => access.is_author(user.id, saved)).map(saved => saved.number)
}

pub fn row_of(db: State, saved: Case, batches: [Batch]) -> CaseRow {
  CaseRow {
    number: saved.number,
    name: case_name(saved.number),
    problem: saved.problem,
    machine: lists.name_of(db, saved.problem.machine_id),
    symptom: lists.name_of(db, saved.problem.symptom_id),
    opened: byline(db, saved.opened),
    is_open: saved.is_open(),
    progress: progress.of(saved, batches),
    follow_up: db.cases_about(saved.problem).first_where(number => number > saved.number),
  }
}
