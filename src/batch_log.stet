// Reading the log of batches.
import fields
import text_search
import time { Date }
import extra/data_table { Query, ServerPage }
import server/backend { User }
import ./account
import ./batch { Batch }
import ./lists
import ./state { State }

pub data BatchRow {
  key id: Int,
  number: Text,
  machine: Text,
  made_on: Date,
  symptoms: List<Text>,
  note: Text,
  logged_by: Text,
  is_void: Bool,
}

pub BatchRow is fields.Fields

pub fn row_of(db: State, saved: Batch) -> BatchRow {
  BatchRow {
    id: saved.id,
    number: saved.number,
    machine: lists.name_of(db, saved.machine_id),
    made_on: saved.made_on,
    symptoms: saved.sightings.map(sighting => lists.name_of(db, sighting.symptom_id)),
    note: saved.note,
    logged_by: account.name_of(db, saved.logged.by),
    is_void: saved.voiding is not none,
  }
}

// The query's filters hold the ids of machines and symptoms.
export query page(_user: User, db: State, query: Query) -> ServerPage<BatchRow> {
  var found = matching(db, query)
  order = query.order("-made_on")
  match order.field {
    "number" => found.sort_by(it => it.number[..])
    else => found.sort_by(it => it.made_on.day_number())
  }

  if order.is_descending { found.reverse() }
  shown = query.page_of(found)
  ServerPage { rows: shown.rows.map(it => row_of(db, it)), total: shown.total, query }
}

fn matching(db: State, query: Query) -> List<Batch> {
  words = query.search_words()
  machine_ids = query.filter_values("machine").filter_map(id => id.to_int())
  symptom_ids = query.filter_values("symptoms").filter_map(id => id.to_int())
  var found = db.batches.all().values()
  found.retain(it => machine_ids.is_empty() or machine_ids.has(it.machine_id))
  found.retain(it => symptom_ids.is_empty() or symptom_ids.any(id => it.shows(id)))
  found.retain(it => words.all(word => text_search.contains("{it.number} {it.note}", word)))
  found
}
