// One batch's record, and the two ways to correct it: adding a symptom, and voiding it.
import calls { Seen }
import server/backend { Tx, User }
import ./access
import ./account { Byline, Statement, byline, statement }
import ./batch { Batch, Sighting, Voiding }
import ./batch_log { BatchRow, row_of }
import ./evidence
import ./lists { Listed }
import ./progress
import ./prose { Prose }
import ./signature { sign }
import ./state { State }

pub data BatchRecord {
  row: BatchRow,
  logged: Byline,
  sightings: List<Statement>,
  voiding: Statement?,
  other_symptoms: List<Listed>,
  void_refusal: Text?,  // why this user can't void it
}

export query record(user: User, db: State, id: Int) -> BatchRecord {
  saved = find(db, id)
  BatchRecord {
    row: row_of(db, saved),
    logged: byline(db, saved.logged),
    sightings: saved.sightings.map(
      it => statement(db, lists.name_of(db, it.symptom_id), it.signed)
    ),
    voiding: saved.voiding.map(it => statement(db, it.reason, it.signed)),
    other_symptoms: lists.symptoms_on(db, saved.machine_id).filter(it => not saved.shows(it.id)),
    void_refusal: access.void_refusal(user.id, user.role, saved),
  }
}

// For a symptom that turns up after the batch was logged, as in the lab.
export mutation add_symptom(edit db: State, edit tx: Tx, id: Int, symptom_id: Int) {
  claim succeeds
    == ((old db).batches.row(id) is some(was)
      and was.voiding is none
      and lists.is_reportable(old db, was.machine_id, symptom_id))
  claim if succeeds { db.batches.row(id) is some(made) and made.shows(symptom_id) }

  // No closing record can hide a recurrence that's found after it.
  claim if succeeds
      and (old db).is_valid()
      and (old db).batches.row(id) is some(was)
      and db.batches.row(id) is some(made) {
    every number: Int {
      if db.cases.row(number) is some(closed)
          and closed.closure() is not none
          and closed.fix() is some(fix)
          and not evidence.has_symptom(fix, was) {
        progress.is_news(closed, made) == evidence.is_recurrence(fix, made)
      }
    }
  }

  var saved = find(db, id)
  if saved.voiding is not none { fail calls.invalid("This batch has been voided.") }
  lists.check_symptom(db, saved.machine_id, symptom_id)
  if saved.shows(symptom_id) { return }
  saved.sightings.push(Sighting { symptom_id, signed: sign(tx) })
  db.batches.put(id, saved)
}

export mutation void(edit db: State, edit tx: Tx, seen: Seen<BatchRow>, reason: Prose) {
  id = seen.value.id
  var saved = find(db, id)
  if access.void_refusal(tx.user_id, tx.role, saved) is some(why) { fail calls.forbidden(why) }
  seen.check_unchanged(row_of(db, saved))
  saved.voiding = Voiding { reason, signed: sign(tx) }
  db.batches.put(id, saved)
}

fn find(db: State, id: Int) -> Batch {
  db.batches.get(id) else fail calls.not_found("There's no such batch.")
}
