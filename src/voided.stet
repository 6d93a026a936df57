// The voided batches that would otherwise be recurrences. They reset nothing and flag nothing, but
// their case lists them, so that voiding one can't hide that a fix has failed.
import time { Date }
import ./account { Byline, byline }
import ./batch { Batch }
import ./case { Case }
import ./evidence
import ./state { State }

pub data VoidedRecurrence { key id: Int, number: Text, made_on: Date, reason: Text, byline: Byline }

// Gives them in the order that they were logged.
pub fn of(db: State, saved: Case) -> List<VoidedRecurrence> {
  claim is_true_of(result, db, saved)

  fix = saved.fix() else return []
  found = db.voided_on(fix.problem.machine_id)
    .filter(it => it.made_on > fix.made_on and it.shows(fix.problem.symptom_id))
  prove every made in found { belongs_on(saved, made) }
  prove every id: Int {
    if db.batches.row(id) is some(made) and belongs_on(saved, made) { found.has(made) }
  }

  prove if db.has_numbered_batches() { found.all_distinct(it => it.id) }
  found.map(it => line_of(db, it))
}

fn line_of(db: State, made: Batch) -> VoidedRecurrence {
  claim describes(result, db, made)

  voiding = made.voiding else panic("only a voided batch is listed")
  VoidedRecurrence {
    id: made.id,
    number: made.number,
    made_on: made.made_on,
    reason: voiding.reason,
    byline: byline(db, voiding.signed),
  }
}

// ## What people have to be shown

pub spec fn is_true_of(listed: [VoidedRecurrence], db: State, saved: Case) -> Bool {
  has_all = every id: Int {
    if db.batches.row(id) is some(made) and belongs_on(saved, made) {
      any line in listed { describes(line, db, made) }
    }
  }

  has_no_others = every line in listed {
    any id: Int {
      db.batches.row(id) is some(made) and belongs_on(saved, made) and describes(line, db, made)
    }
  }

  has_all and has_no_others and if db.has_numbered_batches() { listed.all_distinct(it => it.id) }
}

pub spec fn belongs_on(saved: Case, made: Batch) -> Bool {
  saved.fix() is some(fix) and evidence.is_voided_recurrence(fix, made)
}

spec fn describes(line: VoidedRecurrence, db: State, made: Batch) -> Bool {
  line.id == made.id
    and line.number == made.number
    and line.made_on == made.made_on
    and made.voiding is some(voiding)
    and line.reason == voiding.reason
    and line.byline.name == (db.names.row(voiding.signed.by) else "")
    and line.byline.at == voiding.signed.at
}
