// The batches that would be recurrences, voided or not, if the fix still had its earliest day. They
// reset nothing and flag nothing, but their case lists them, so that changing the day hides none.
import time { Date }
import ./batch { Batch }
import ./case { Case }
import ./faulty { FaultyLine, describes }
import ./state { State }

// The batches are in the order that they were logged.
pub data LeftOut { earliest_day: Date, batches: List<FaultyLine> }

// This is none if there are no such batches.
pub fn of(db: State, saved: Case) -> LeftOut? {
  claim is_true_of(result, db, saved)

  if saved.stage is :canceled { return none }
  (earliest_day, fixed_on) = (try earliest_fix_day(db, saved.number), saved.plan()?.fixed_on)
  if fixed_on == earliest_day { return none }

  machine_id = saved.problem.machine_id
  logged = db.batches_on(machine_id) + db.voided_on(machine_id)
  prove if db.has_numbered_batches() { logged.all_distinct(it => it.id) }
  var found = logged.filter(it => {
    it.shows(saved.problem.symptom_id) and earliest_day < it.made_on <= (fixed_on else it.made_on)
  })

  if found.is_empty() { return none }
  found.sort_by(it => it.id)
  prove if db.has_numbered_batches() { found.all_distinct(it => it.id) }
  LeftOut { earliest_day, batches: found.map(it => faulty.line_of(db, it)) }
}

fn earliest_fix_day(db: State, number: Int) -> Date? {
  claim if result is some(day) {
    is_earliest(day, db, number)
  } else {
    every day: Date { not db.has_dated_fix(number, day) }
  }

  lines = db.history.all().under(number).to_list()
  prove every line in lines { db.history.row((number, line.0.1)) == line.1 }
  days = lines.filter_map(((_, event)) => event.step.fixed_on())
  prove every day in days { db.has_dated_fix(number, day) }
  prove every day: Date {
    if db.has_dated_fix(number, day) { days.has(day) }
  }

  days.min()
}

// ## What people have to be shown

pub spec fn is_true_of(shown: LeftOut?, db: State, saved: Case) -> Bool {
  listed = shown else return every id: Int {
    if db.batches.row(id) is some(made) { not belongs_on(db, saved, made) }
  }

  has_all = every id: Int {
    if db.batches.row(id) is some(made) and belongs_on(db, saved, made) {
      any line in listed.batches { describes(line, db, made) }
    }
  }

  has_no_others = every line in listed.batches {
    any id: Int {
      db.batches.row(id) is some(made) and belongs_on(db, saved, made) and describes(line, db, made)
    }
  }

  is_earliest(listed.earliest_day, db, saved.number)
    and not listed.batches.is_empty()
    and has_all
    and has_no_others
    and if db.has_numbered_batches() { listed.batches.all_distinct(it => it.id) }
}

spec fn is_earliest(day: Date, db: State, number: Int) -> Bool {
  db.has_dated_fix(number, day) and every other: Date {
    if db.has_dated_fix(number, other) { day <= other }
  }
}

spec fn belongs_on(db: State, saved: Case, made: Batch) -> Bool {
  saved.stage != :canceled
    and made.machine_id == saved.problem.machine_id
    and (any sighting in made.sightings { sighting.symptom_id == saved.problem.symptom_id })
    and (any day: Date { db.has_dated_fix(saved.number, day) and day < made.made_on })
    and if saved.fix() is some(fix) { made.made_on <= fix.made_on }
}
