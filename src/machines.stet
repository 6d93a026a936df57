// How each machine has been running lately.
import server/backend { User }
import ../share/watching { recent_batches }
import ./batch { Batch }
import ./batch_log { BatchRow }
import ./evidence { Problem }
import ./lists
import ./state { State }

// A symptom that no case is about, and how many of the recent batches had it.
pub data Unattended { problem: Problem, symptom: Text, count: Int }

pub data MachineRun {
  key id: Int,
  name: Text,
  recent: List<BatchRow>,  // in the order that they were made
  unattended: List<Unattended>,
}

export query runs(_user: User, db: State) -> List<MachineRun> {
  lists.listed(db, :machine).filter(machine => not machine.is_retired).map(machine => {
    recent = latest(db, machine.id)
    MachineRun {
      id: machine.id,
      name: machine.name,
      recent: recent.map(made => batch_log.row_of(db, made)),
      unattended: unattended(db, machine.id, recent),
    }
  })
}

fn latest(db: State, machine_id: Int) -> List<Batch> {
  var batches = db.batches_on(machine_id)
  batches.sort_by(made => made.made_on.day_number())
  batches[max(0, batches.size - recent_batches)..]
}

fn unattended(db: State, machine_id: Int, recent: [Batch]) -> List<Unattended> {
  var found = List<Unattended>()
  for symptom in lists.listed(db, :symptom) {
    problem = Problem { machine_id, symptom_id: symptom.id }
    count = recent.count(made => made.shows(symptom.id))
    if count > 0 and not symptom.is_retired and db.cases_about(problem).is_empty() {
      found.push(Unattended { problem, symptom: symptom.name, count })
    }
  }

  found
}
