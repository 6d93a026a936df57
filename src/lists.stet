// The lists of machines and symptoms, which a quality manager keeps.
import calls { CallError, Edit }
import unicode
import server/backend { Tx, User }
import ../share/case_names { case_name }
import ./access
import ./case { Case }
import ./entry { Entry, EntryName, Kind }
import ./evidence { Problem }
import ./state { State }

pub data Listed { key id: Int, name: EntryName, is_retired: Bool }

pub data Lists {
  machines: List<Listed>,
  symptoms: List<Listed>,
  still_offered: List<Problem>,  // each retired symptom, with each machine that it's kept on
}

export query all(_user: User, db: State) -> Lists {
  (machines, symptoms) = (listed(db, :machine), listed(db, :symptom))
  still_offered = symptoms
    .filter(it => it.is_retired)
    .flat_map(symptom => machines.map(it => Problem { machine_id: it.id, symptom_id: symptom.id }))
    .filter(it => has_closed_case(db, it.machine_id, it.symptom_id))
  Lists { machines, symptoms, still_offered }
}

// Gives them in the order of their names.
pub fn listed(db: State, kind: Kind) -> List<Listed> {
  db.entries.all_by(it => it.name).under(Int(kind)).map(row => {
    Listed { id: row.key(), name: row.value().name, is_retired: row.value().is_retired }
  })
}

pub fn name_of(db: State, id: Int) -> Text {
  db.entries.get(id)?.name else panic("entries are never removed")
}

// The symptoms that can be reported on a machine.
pub fn symptoms_on(db: State, machine_id: Int) -> List<Listed> {
  listed(db, :symptom).filter(it => not it.is_retired or has_closed_case(db, machine_id, it.id))
}

pub fn check_machine(db: State, id: Int) {
  claim succeeds == is_in_use(db, id)

  machine = chosen(db, :machine, id)
  if machine.is_retired { fail retired(machine) }
}

// If nobody could report a closed case's symptom, that case would say for ever that its fix had
// held.
pub fn check_symptom(db: State, machine_id: Int, id: Int) {
  claim succeeds == is_reportable(db, machine_id, id)

  symptom = chosen(db, :symptom, id)
  if symptom.is_retired and not has_closed_case(db, machine_id, id) { fail retired(symptom) }
}

fn has_closed_case(db: State, machine_id: Int, symptom_id: Int) -> Bool {
  not db.cases.all_with_key(it => it.closed, (machine_id, symptom_id)).keys().is_empty()
}

fn chosen(db: State, kind: Kind, id: Int) -> Entry {
  if db.entries.get(id) is some(found) and found.kind == kind { return found }
  fail calls.invalid("Choose a {kind.name} from the list.")
}

fn retired(saved: Entry) -> CallError {
  calls.invalid("{saved.name} has been retired. Ask a quality manager to restore it.")
}

pub spec fn is_in_use(db: State, machine_id: Int) -> Bool {
  db.entries.row(machine_id) is some(listed) and listed.kind is :machine and not listed.is_retired
}

// Whether people have to be able to report this symptom on this machine.
pub spec fn is_reportable(db: State, machine_id: Int, symptom_id: Int) -> Bool {
  is_watched = any number: Int {
    db.cases.row(number) is some(saved)
      and saved.stage is :closed(_, _, _)
      and saved.problem == Problem { machine_id, symptom_id }
  }

  db.entries.row(symptom_id) is some(listed)
    and listed.kind is :symptom
    and (is_watched or not listed.is_retired)
}

export mutation add(edit db: State, edit tx: Tx, kind: Kind, name: EntryName) -> Int {
  access.permit(tx.role, :keep_lists)
  id = db.entries.size() + 1
  db.entries.insert(id, Entry { kind, name: free_name(db, id, kind, name) })
  id
}

// The ids of the entries that a batch or a case refers to.
export query used(user: User, db: State) -> Set<Int> {
  access.permit(user.role, :keep_lists)
  used_ids(db)
}

fn used_ids(db: State) -> Set<Int> {
  claim every id: Int {
    if is_in_records(db, id) { result.has(id) }
  }

  var ids = Set<Int>()
  for row in db.batches.all() {
    invariant every key: Int {
      if db.batches.row(key) is some(made) and _rest.rows_left().get(key) is none {
        ids.has(made.machine_id) and made.sightings.all(it => ids.has(it.symptom_id))
      }
    }

    ids.add(row.value().machine_id)
    spec so_far = ids
    for sighting in row.value().sightings {
      invariant every id: Int {
        if so_far.has(id) { ids.has(id) }
      }

      ids.add(sighting.symptom_id)
    }
  }

  // That covers every batch, and the next loop only adds to it.
  prove every key: Int {
    if db.batches.row(key) is some(made) {
      ids.has(made.machine_id) and made.sightings.all(it => ids.has(it.symptom_id))
    }
  }

  spec in_batches = ids
  for row in db.cases.all() {
    invariant every id: Int {
      if in_batches.has(id) { ids.has(id) }
    }

    invariant every key: Int {
      if db.cases.row(key) is some(saved) and _rest.rows_left().get(key) is none {
        ids.has(saved.problem.machine_id) and ids.has(saved.problem.symptom_id)
      }
    }

    ids.add(row.value().problem.machine_id)
    ids.add(row.value().problem.symptom_id)
  }

  ids
}

// This is for a slip in typing. Renaming one that has been used would rewrite the records.
export mutation rename(edit db: State, edit tx: Tx, id: Int, name: Edit<EntryName>) -> EntryName {
  claim if succeeds { not is_in_records(old db, id) }

  access.permit(tx.role, :keep_lists)
  var saved = find(db, id)
  if used_ids(db).has(id) {
    fail calls.invalid("{saved.name} is already in the records, so it can't be renamed.")
  }

  saved.name = free_name(db, id, saved.kind, name.over(saved.name))
  db.entries.put(id, saved)
  saved.name
}

export mutation set_retired(edit db: State, edit tx: Tx, id: Int, is_retired: Bool) {
  claim if succeeds and is_retired {
    every number: Int {
      if db.cases.row(number) is some(found) and found.is_open() { not is_about(found, id) }
    }
  }

  access.permit(tx.role, :keep_lists)
  saved = find(db, id)

  // If nobody could report an open case's symptom, every batch would pass for proof.
  open_cases = db.cases.all_by(it => it.open).values()
  if is_retired
      and open_cases.first_where(it => it.problem.machine_id == id or it.problem.symptom_id == id)
        is some(open) {
    fail calls.invalid("{saved.name} can't be retired while {case_name(open.number)} is open.")
  }

  db.entries.put(id, Entry { ..saved, is_retired })
}

spec fn is_in_records(db: State, id: Int) -> Bool {
  any key: Int {
    (db.batches.row(key) is some(made) and (made.machine_id == id or made.shows(id)))
      or (db.cases.row(key) is some(saved) and is_about(saved, id))
  }
}

spec fn is_about(saved: Case, id: Int) -> Bool {
  saved.problem.machine_id == id or saved.problem.symptom_id == id
}

fn find(db: State, id: Int) -> Entry {
  db.entries.get(id) else fail calls.not_found("That isn't on the lists.")
}

// Returns the name as it's to be saved, unless an entry other than `id` has it.
fn free_name(db: State, id: Int, kind: Kind, typed: Str) -> Text {
  name = unicode.trim(typed)
  same = db.entries.all_with_key(it => it.name, entry.name_key(kind, name)).keys()
  if same.first_where(other_id => other_id != id) is some(other_id) {
    fail calls.invalid("{name_of(db, other_id)} is already on the list.", field: "name")
  }

  name
}
