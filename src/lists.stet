// The lists of machines and symptoms, which a quality manager keeps.
import calls
import unicode
import server/backend { Tx, User }
import ./access
import ./entry { Entry, EntryName, Kind }
import ./state { State }

pub data Listed { key id: Int, name: Text, is_retired: Bool }
pub data Lists { machines: List<Listed>, symptoms: List<Listed> }

export query all(_user: User, db: State) -> Lists {
  Lists { machines: listed(db, :machine), symptoms: listed(db, :symptom) }
}

// Gives them in the order of their names.
pub fn listed(db: State, kind: Kind) -> List<Listed> {
  db.entries.all_by(it => it.name).under(Int(kind)).map(row => {
    Listed { id: row.key(), name: row.value().name, is_retired: row.value().is_retired }
  })
}

pub fn name_of(db: State, id: Int) -> Text {
  db.entries.get(id)?.name else panic("entries are never removed")
}

// Refuses an id that someone has chosen, unless it's of the right kind and hasn't been retired.
pub fn check_in_use(db: State, kind: Kind, id: Int) {
  if db.entries.get(id) is some(chosen) and chosen.kind == kind {
    if chosen.is_retired {
      fail calls.invalid("{chosen.name} has been retired. Ask a quality manager to restore it.")
    }
  } else {
    fail calls.invalid("Choose a {kind.name} from the list.")
  }
}

export mutation add(edit db: State, edit tx: Tx, kind: Kind, name: EntryName) -> Int {
  access.permit(tx.role, :keep_lists)
  id = db.entries.size() + 1
  db.entries.insert(id, Entry { kind, name: free_name(db, id, kind, name) })
  id
}

// Returns the name as it's to be saved, unless an entry other than `id` has it.
fn free_name(db: State, id: Int, kind: Kind, typed: Str) -> Text {
  name = unicode.trim(typed)
  if db.entries.find(it => it.name, entry.name_key(kind, name)) is some((other_id, other))
      and other_id != id {
    fail calls.invalid("{other.name} is already on the list.", field: "name")
  }

  name
}
