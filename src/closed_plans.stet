// The plans that a case's symptom has been closed on before, which it may use again.
import ./batch { Batch }
import ./case { Case }
import ./lists
import ./progress { Status }
import ./state { State }

// `number`, `machine` and `status` are the closed case's.
pub data ClosedPlan { key number: Int, machine: Text, status: Status, cause: Text, fix: Text }

// Gives the highest number first.
pub fn offered_to(db: State, saved: Case) -> List<ClosedPlan> {
  claim is_true_of(result, db, saved)

  if saved.stage is not :investigating { return [] }

  numbers = db.cases.all_with_key(it => it.closed_symptom, saved.problem.symptom_id).keys()
  sources = numbers.map(number => db.cases.get(number) else panic("an index only has saved rows"))
  by_machine = db.batches_for(sources)
  listed = sources.map(
    it => line_of(db, it, by_machine.get(it.problem.machine_id) else panic("it was read"))
  )
  prove every i in 0..listed.size {
    db.cases.row(numbers[i]) is some(source)
      and belongs_on(saved, source)
      and describes(listed[i], db, source)
  }

  prove every line in listed {
    any number: Int {
      db.cases.row(number) is some(source)
        and belongs_on(saved, source)
        and describes(line, db, source)
    }
  }

  listed.reversed()
}

fn line_of(db: State, source: Case, batches: [Batch]) -> ClosedPlan {
  proved require batches == db.batches_on(source.problem.machine_id)
  claim describes(result, db, source)

  :closed(plan, _, _) = source.stage else panic("only a closed case is listed")
  ClosedPlan {
    number: source.number,
    machine: lists.name_of(db, source.problem.machine_id),
    status: progress.of(source, batches).status,
    cause: plan.cause,
    fix: plan.fix,
  }
}

// ## What people have to be shown

pub spec fn is_true_of(listed: [ClosedPlan], db: State, saved: Case) -> Bool {
  has_all = every number: Int {
    if db.cases.row(number) is some(source) and belongs_on(saved, source) {
      any line in listed { describes(line, db, source) }
    }
  }

  has_no_others = every line in listed {
    any number: Int {
      db.cases.row(number) is some(source)
        and belongs_on(saved, source)
        and describes(line, db, source)
    }
  }

  is_highest_first = every i in 1..listed.size { listed[i - 1].number > listed[i].number }
  has_all and has_no_others and if db.has_numbered_cases() { is_highest_first }
}

pub spec fn belongs_on(saved: Case, source: Case) -> Bool {
  saved.is_open()
    and saved.plan() is none
    and source.closure() is not none
    and source.problem.symptom_id == saved.problem.symptom_id
}

spec fn describes(line: ClosedPlan, db: State, source: Case) -> Bool {
  line.number == source.number
    and line.status == progress.true_status(source, db.batches_on(source.problem.machine_id))
    and source.plan() is some(plan)
    and line.cause == plan.cause
    and line.fix == plan.fix
}
