// The lists of machines and symptoms, which a quality manager keeps.
import calls { Edit }
import unicode
import server/backend { Tx, User }
import ../share/case_names { case_name }
import ./access
import ./entry { Entry, EntryName, Kind }
import ./state { State }

pub data Listed { key id: Int, name: EntryName, is_retired: Bool }
pub data Lists { machines: List<Listed>, symptoms: List<Listed> }

export query all(_user: User, db: State) -> Lists {
  Lists { machines: listed(db, :machine), symptoms: listed(db, :symptom) }
}

// Gives them in the order of their names.
pub fn listed(db: State, kind: Kind) -> List<Listed> {
  db.entries.all_by(it => it.name).under(Int(kind)).map(row => {
    Listed { id: row.key(), name: row.value().name, is_retired: row.value().is_retired }
  })
}

pub fn name_of(db: State, id: Int) -> Text {
  db.entries.get(id)?.name else panic("entries are never removed")
}

// Refuses an id that someone has chosen, unless it's of the right kind and hasn't been retired.
pub fn check_in_use(db: State, kind: Kind, id: Int) {
  if db.entries.get(id) is some(chosen) and chosen.kind == kind {
    if chosen.is_retired {
      fail calls.invalid("{chosen.name} has been retired. Ask a quality manager to restore it.")
    }
  } else {
    fail calls.invalid("Choose a {kind.name} from the list.")
  }
}

export mutation add(edit db: State, edit tx: Tx, kind: Kind, name: EntryName) -> Int {
  access.permit(tx.role, :keep_lists)
  id = db.entries.size() + 1
  db.entries.insert(id, Entry { kind, name: free_name(db, id, kind, name) })
  id
}

// The ids of the entries that a batch or a case refers to.
export query used(user: User, db: State) -> Set<Int> {
  access.permit(user.role, :keep_lists)
  used_ids(db)
}

fn used_ids(db: State) -> Set<Int> {
  var ids = Set<Int>()
  for row in db.batches.all() {
    ids.add(row.value().machine_id)
    for sighting in row.value().sightings { ids.add(sighting.symptom_id) }
  }

  for row in db.cases.all() {
    ids.add(row.value().problem.machine_id)
    ids.add(row.value().problem.symptom_id)
  }

  ids
}

// This is for a slip in typing. Renaming one that has been used would rewrite the records.
export mutation rename(edit db: State, edit tx: Tx, id: Int, name: Edit<EntryName>) -> EntryName {
  access.permit(tx.role, :keep_lists)
  var saved = find(db, id)
  if used_ids(db).has(id) {
    fail calls.invalid("{saved.name} is already in the records, so it can't be renamed.")
  }

  saved.name = free_name(db, id, saved.kind, name.over(saved.name))
  db.entries.put(id, saved)
  saved.name
}

export mutation set_retired(edit db: State, edit tx: Tx, id: Int, is_retired: Bool) {
  access.permit(tx.role, :keep_lists)
  saved = find(db, id)

  // If nobody could report an open case's symptom, every batch would pass for proof.
  open_cases = db.cases.all_by(it => it.open).values()
  if is_retired
      and open_cases.first_where(it => it.problem.machine_id == id or it.problem.symptom_id == id)
        is some(open) {
    fail calls.invalid("{saved.name} can't be retired while {case_name(open.number)} is open.")
  }

  db.entries.put(id, Entry { ..saved, is_retired })
}

fn find(db: State, id: Int) -> Entry {
  db.entries.get(id) else fail calls.not_found("That isn't on the lists.")
}

// Returns the name as it's to be saved, unless an entry other than `id` has it.
fn free_name(db: State, id: Int, kind: Kind, typed: Str) -> Text {
  name = unicode.trim(typed)
  if db.entries.find(it => it.name, entry.name_key(kind, name)) is some((other_id, other))
      and other_id != id {
    fail calls.invalid("{other.name} is already on the list.", field: "name")
  }

  name
}
