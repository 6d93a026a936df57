// Every case, in brief.
import fields
import server/backend { User }
import ../share/case_names { case_name }
import ./access
import ./account { Byline, byline }
import ./batch { Batch }
import ./case { Case }
import ./evidence { Problem }
import ./lists
import ./progress { Progress }
import ./state { State }

pub data CaseRow {
  key number: Int,
  name: Text,
  problem: Problem,
  machine: Text,
  symptom: Text,
  opened: Byline,
  is_open: Bool,
  progress: Progress,
  follow_up: Int?,  // the next case about the same problem
}

pub CaseRow is fields.Fields

// Gives the newest first.
export query all(_user: User, db: State) -> List<CaseRow> {
  // Every case is listed once, as it really stands.
  claim succeeds and result.size == db.cases.size()
  claim succeeds and every row in result {
    any number: Int {
      db.cases.row(number) is some(saved) and sums_up(row, db, saved)
    }
  }

  claim succeeds and every number: Int {
    if db.cases.row(number) is some(saved) {
      any row in result { sums_up(row, db, saved) }
    }
  }

  cases = db.cases.all().reversed().values()
  by_machine = db.batches_for(cases)
  cases.map(it => row_of(db, it, by_machine.get(it.problem.machine_id) else panic("it was read")))
}

// The open cases whose plans this user has worked on. With this apart, `all` is the same for
// everyone, and the server runs it once for all the screens that follow it.
export query authored(user: User, db: State) -> List<Int> {
  open = db.cases.all_by(it => it.open).values()
  open.filter(saved => access.is_author(user.id, saved)).map(saved => saved.number)
}

pub fn row_of(db: State, saved: Case, batches: [Batch]) -> CaseRow {
  proved require batches == db.batches_on(saved.problem.machine_id)
  claim sums_up(result, db, saved)

  CaseRow {
    number: saved.number,
    name: case_name(saved.number),
    problem: saved.problem,
    machine: lists.name_of(db, saved.problem.machine_id),
    symptom: lists.name_of(db, saved.problem.symptom_id),
    opened: byline(db, saved.opened),
    is_open: saved.is_open(),
    progress: progress.of(saved, batches),
    follow_up: db.cases_about(saved.problem).first_where(number => number > saved.number),
  }
}

// Whether the row has the case's true status and count, going by the whole log.
pub spec fn sums_up(row: CaseRow, db: State, saved: Case) -> Bool {
  row.number == saved.number
    and row.problem == saved.problem
    and row.is_open == saved.is_open()
    and progress.is_true_of(row.progress, saved, db.batches_on(saved.problem.machine_id))
    and if row.follow_up is some(number) { is_follow_up(db, number, saved) }
}

// A follow-up takes a flag off the overview, so it has to be a real one.
spec fn is_follow_up(db: State, number: Int, saved: Case) -> Bool {
  number > saved.number
    and db.cases.row(number) is some(later)
    and later.problem == saved.problem
    and later.stage != :canceled
}
