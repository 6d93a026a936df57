// The voided batches that would otherwise be recurrences. They reset nothing and flag nothing, but
// their case lists them, so that voiding one can't hide that a fix has failed.
import ./batch { Batch }
import ./case { Case }
import ./evidence
import ./faulty { FaultyLine, describes }
import ./state { State }

// Gives them in the order that they were logged.
pub fn of(db: State, saved: Case) -> List<FaultyLine> {
  claim is_true_of(result, db, saved)

  fix = saved.fix() else return []
  found = db.voided_on(fix.problem.machine_id)
    .filter(it => it.made_on > fix.made_on and it.shows(fix.problem.symptom_id))
  prove every made in found { belongs_on(saved, made) }
  prove every id: Int {
    if db.batches.row(id) is some(made) and belongs_on(saved, made) { found.has(made) }
  }

  prove if db.has_numbered_batches() { found.all_distinct(it => it.id) }
  found.map(it => faulty.line_of(db, it))
}

// ## What people have to be shown

pub spec fn is_true_of(listed: [FaultyLine], db: State, saved: Case) -> Bool {
  has_all = every id: Int {
    if db.batches.row(id) is some(made) and belongs_on(saved, made) {
      any line in listed { describes(line, db, made) }
    }
  }

  has_no_others = every line in listed {
    any id: Int {
      db.batches.row(id) is some(made) and belongs_on(saved, made) and describes(line, db, made)
    }
  }

  has_all and has_no_others and if db.has_numbered_batches() { listed.all_distinct(it => it.id) }
}

pub spec fn belongs_on(saved: Case, made: Batch) -> Bool {
  saved.fix() is some(fix) and evidence.is_voided_recurrence(fix, made)
}
