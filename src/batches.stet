// Logging batches.
import calls
import time { Date }
import unicode
import server/backend { Now, ServerZone, Tx, User }
import ./batch { Batch, Sighting }
import ./days
import ./evidence
import ./lists
import ./progress
import ./prose { Note }
import ./signature { sign }
import ./state { State }

pub type BatchNumber = Text
  where not it.is_blank() and it.char_count() <= 30, "Enter a batch number of up to 30 characters."

pub data NewBatch {
  number: BatchNumber,
  machine_id: Int,
  made_on: Date,
  symptom_ids: Set<Int>,
  note: Note,
}

// The date at the factory, which a device's own clock may not agree with.
export query today(_user: User, now: Now, zone: ServerZone) -> Date { zone.to_local(now).date }

export mutation log(
  edit db: State,
  edit tx: Tx,
  zone: ServerZone,
  new: NewBatch,
  confirmed_day: Date? = none,
) -> Int {
  // No batch is dated in the future.
  claim if succeeds { new.made_on <= zone.to_local(tx.now).date }

  // Nothing but these can stop a batch from being logged.
  claim succeeds
    == (lists.is_in_use(old db, new.machine_id)
      and (every symptom in new.symptom_ids {
        lists.is_reportable(old db, new.machine_id, symptom)
      })
      and new.made_on <= zone.to_local(tx.now).date
      and days.is_sure(new.made_on, zone.to_local(tx.now).date, confirmed_day)
      and is_free(old db, new.machine_id, unicode.trim(new.number)))

  // It's saved as it was reported.
  claim if succeeds {
    db.batches.row(result) is some(made)
      and made.machine_id == new.machine_id
      and made.made_on == new.made_on
      and every symptom: Int { made.shows(symptom) == new.symptom_ids.has(symptom) }
  }

  // No closing record can hide a recurrence that's logged after it.
  claim if succeeds and (old db).is_valid() and db.batches.row(result) is some(made) {
    every case_number: Int {
      if db.cases.row(case_number) is some(closed)
          and closed.closure() is not none
          and closed.fix() is some(fix) {
        progress.is_news(closed, made) == evidence.is_recurrence(fix, made)
      }
    }
  }

  lists.check_machine(db, new.machine_id)
  factory_day = zone.to_local(tx.now).date
  if new.made_on > factory_day {
    fail calls.invalid("A batch can't be dated in the future.", field: "made_on")
  }

  var sightings = List<Sighting>()
  for symptom_id in new.symptom_ids {
    lists.check_symptom(db, new.machine_id, symptom_id)
    sightings.push(Sighting { symptom_id, signed: sign(tx) })
  }

  id = db.batches.size() + 1
  number = free_number(db, new.machine_id, new.number)
  days.check_sure(new.made_on, factory_day, confirmed_day)
  db.batches.insert(id, Batch {
    id,
    number,
    machine_id: new.machine_id,
    made_on: new.made_on,
    sightings,
    note: new.note,
    logged: sign(tx),
  })

  id
}

spec fn is_free(db: State, machine_id: Int, number: Str) -> Bool {
  every id: Int {
    if db.batches.row(id) is some(made) and made.voiding is none {
      batch.number_key(made.machine_id, made.number) != batch.number_key(machine_id, number)
    }
  }
}

// Returns the number as it's to be saved, unless it's already logged on this machine.
fn free_number(db: State, machine_id: Int, typed: Str) -> Text {
  claim succeeds == is_free(db, machine_id, unicode.trim(typed))

  number = unicode.trim(typed)
  same = db.batches.all_with_key(it => it.number, batch.number_key(machine_id, number)).values()
  if same.first() is some(other) {
    machine = lists.name_of(db, machine_id)
    fail calls.invalid("{other.number} is already logged on {machine}.", field: "number")
  }

  number
}
