// The batches that bear on a case, and what each one means for it.
import fields
import ./batch { Batch }
import ./batch_log { BatchRow }
import ./case { Case }
import ./evidence
import ./state { State }

pub type Verdict =
  | counts
  | recurrence
  | discounted  // It was clean, but a recurrence on that day or a later one reset the count.
  | lapsed      // The case was closed on it, but it has been voided, or the symptom has come back.

pub data Mark { batch: BatchRow, verdict: Verdict }

pub Mark is fields.Fields

// Gives them in the order that they were made. `count` is the case's, which stops rising when it
// closes, so that a closed case doesn't list every clean batch that its machine goes on to make.
pub fn of(db: State, saved: Case, batches: [Batch], count: Int) -> List<Mark> {
  fix = saved.fix() else return []
  closure = saved.closure()
  closed_on = Set.of(closure?.proof_ids else [])
  reset_on = evidence.last_reset(fix, batches)
  since_fix = batches.filter(it => evidence.follows(fix, it))

  // The batches that the case was closed on come first, and others make up the rest of its count.
  var places_left = count - since_fix.count(it => it.made_on > reset_on and closed_on.has(it.id))
  var marks = List<Mark>()
  for made in since_fix {
    (is_in_run, was_closed_on) = (made.made_on > reset_on, closed_on.has(made.id))
    is_counted = is_in_run and if was_closed_on { count > 0 } else { places_left > 0 }
    if is_counted and not was_closed_on { places_left -= 1 }
    is_later = closure is some(end) and made.logged.at > end.signed.at
    is_spare = is_in_run or is_later
    verdict =
      judge(made.shows(fix.problem.symptom_id), is_counted, was_closed_on, is_spare) else continue
    marks.push(Mark { batch: batch_log.row_of(db, made), verdict })
  }

  for id in closed_on {
    if db.batches.get(id) is some(made) and made.voiding is not none {
      marks.push(Mark { batch: batch_log.row_of(db, made), verdict: :lapsed })
    }
  }

  marks.sorted_by(mark => (mark.batch.made_on.day_number(), mark.batch.id))
}

// The batches that had the symptom up to the day of the fix, or so far if there's none, latest
// first.
pub fn lead_up(db: State, saved: Case, batches: [Batch]) -> List<BatchRow> {
  var found = batches.filter(it => it.shows(saved.problem.symptom_id))
  if saved.fix() is some(fix) { found.retain(it => not evidence.follows(fix, it)) }
  found.sort_by(it => it.made_on.day_number())
  found.reversed().map(it => batch_log.row_of(db, it))
}

table judge(has_symptom: Bool, is_counted: Bool, was_closed_on: Bool, is_spare: Bool) -> Verdict? {
  true | _    | _    | _     => :recurrence
  _    | true | _    | _     => :counts
  _    | _    | true | _     => :lapsed
  _    | _    | _    | false => :discounted
  _    | _    | _    | true  => none
}
