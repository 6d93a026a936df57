// The plans that a case's symptom has been closed on before, which it may use again.
import ./batch { Batch }
import ./case { Case }
import ./lists
import ./progress { Status }
import ./state { State }

// `number`, `machine` and `status` are the closed case's.
pub data ClosedPlan { key number: Int, machine: Text, status: Status, cause: Text, fix: Text }

// Gives the highest number first.
pub fn offered_to(db: State, saved: Case) -> List<ClosedPlan> {
  if saved.stage is not :investigating { return [] }

  var by_machine = Map<Int, List<Batch>>(), listed = List<ClosedPlan>()
  numbers = db.cases.all_with_key(it => it.closed_symptom, saved.problem.symptom_id).keys()
  for number in reverse numbers {
    source = db.cases.get(number) else panic("an index only has saved rows")
    machine_id = source.problem.machine_id
    if not by_machine.has(machine_id) { by_machine[machine_id] = db.batches_on(machine_id) }
    listed.push(line_of(db, source, by_machine.get(machine_id) else panic("it's just been added")))
  }

  listed
}

// `batches` has to have all that were made on the closed case's machine.
fn line_of(db: State, source: Case, batches: [Batch]) -> ClosedPlan {
  :closed(plan, _, _) = source.stage else panic("only a closed case is listed")
  ClosedPlan {
    number: source.number,
    machine: lists.name_of(db, source.problem.machine_id),
    status: progress.of(source, batches).status,
    cause: plan.cause,
    fix: plan.fix,
  }
}
