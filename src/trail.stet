// The batches that bear on a case, and what each one means for it.
part proofs/trail

import fields
import ./batch { Batch }
import ./batch_log { BatchRow }
import ./case { Case }
import ./evidence { Fix }
import ./progress
import ./state { State }

pub type Verdict =
  | counts
  | recurrence
  | discounted  // It was clean, but a recurrence on that day or a later one reset the count.
  | lapsed      // The case was closed on it, but it has been voided, or the symptom has come back.

pub data Mark { batch: BatchRow, verdict: Verdict }

pub Mark is fields.Fields

// Gives them in the order that they were made. `count` is the case's, which stops rising when it
// closes, so that a closed case doesn't list every clean batch that its machine goes on to make.
pub fn of(db: State, saved: Case, batches: [Batch], count: Int) -> List<Mark> {
  proved require db.has_just(batches, saved.problem.machine_id)
  proved require count == progress.true_count(saved, batches)
  claim if db.holds(saved) { is_true_of(result, db, saved, batches) }

  fix = saved.fix() else return []
  (standing, voided) = (mark_standing(db, saved, fix, batches, count), mark_voided(db, saved))
  prove if db.holds(saved) { is_true_of(standing + voided, db, saved, batches) } by {
    halves_fit(standing, voided, db, saved, fix, batches)
  }

  var marks = standing + voided
  spec unsorted = marks
  marks.sort_by(mark => (mark.batch.made_on.day_number(), mark.batch.id))
  prove if db.holds(saved) { is_true_of(marks, db, saved, batches) } by {
    order_is_free(unsorted, marks, db, saved, batches)
  }

  marks
}

// The marks of the batches that haven't been voided.
fn mark_standing(db: State, saved: Case, fix: Fix, batches: [Batch], count: Int) -> List<Mark> {
  proved require saved.fix() == fix and count == progress.true_count(saved, batches)
  claim is_standing_half(result, saved, fix, batches)

  closure = saved.closure()
  closed_on = Set.of(closure?.proof_ids else [])
  reset_on = evidence.last_reset(fix, batches)
  since_fix = batches.filter(it => evidence.follows(fix, it))

  // The batches that the case was closed on come first, and others make up the rest of its count.
  kept = since_fix.count(it => it.made_on > reset_on and closed_on.has(it.id))

  // The count has room for all that are kept, since each has an id of its own on the record.
  prove if batches.all_distinct(it => it.id) { since_fix.all_distinct(it => it.id) }
  prove if batches.all_distinct(it => it.id) and closure is some(end) {
    kept <= end.proof_ids.size
  } by {
    pigeonhole(
      since_fix.filter(it => it.made_on > reset_on and closed_on.has(it.id)),
      it => it.id,
      closure?.proof_ids else [],
    )
  }

  // And there are enough others to fill it.
  prove since_fix.count(it => it.made_on > reset_on)
    == batches.count(it => evidence.is_proof(fix, it, batches))
  prove since_fix.count(it => it.made_on > reset_on)
    == kept + since_fix.count(it => it.made_on > reset_on and not closed_on.has(it.id))

  var marks = List<Mark>(), others = 0
  for at, made in since_fix {
    spec done = since_fix[..at]

    // The marks so far are fair, and none is missing or repeated.
    invariant if keeps_its_proof(saved, fix, batches) {
      every mark in marks {
        any it in batches {
          is_about(mark, it) and is_fair(mark.verdict, it, saved, fix, batches)
        }
      }
    }

    invariant every it in done {
      if has_to_show(it, saved, fix) {
        any mark in marks { is_about(mark, it) }
      }
    }

    invariant every mark in marks {
      any it in done { it.id == mark.batch.id }
    }

    invariant if since_fix.all_distinct(it => it.id) { marks.all_distinct(mark => mark.batch.id) }

    // Those that count are the kept ones, and as many others as there has been room for.
    invariant others == min(
      max(count - kept, 0),
      done.count(it => it.made_on > reset_on and not closed_on.has(it.id)),
    )
    invariant marks.count(mark => mark.verdict is :counts)
      == others
        + if count > 0 {
          done.count(it => it.made_on > reset_on and closed_on.has(it.id))
        } else {
          0
        }

    (is_in_run, is_on_record) = (made.made_on > reset_on, closed_on.has(made.id))
    is_counted = is_in_run and if is_on_record { count > 0 } else { kept + others < count }
    if is_counted and not is_on_record { others += 1 }
    is_later = closure is some(end) and made.logged.at > end.signed.at
    is_spare = is_in_run or is_later
    verdict =
      judge(made.shows(fix.problem.symptom_id), is_counted, is_on_record, is_spare) else continue

    // This is why the verdict is fair.
    prove is_on_record == was_closed_on(saved, made)
    prove is_in_run == evidence.is_proof(fix, made, batches)
    prove batches.has(made)
    prove if keeps_its_proof(saved, fix, batches) { is_fair(verdict, made, saved, fix, batches) }
    marks.push(Mark { batch: batch_log.row_of(db, made), verdict })
  }

  marks
}

// The marks of the voided batches that the case was closed on.
fn mark_voided(db: State, saved: Case) -> List<Mark> {
  claim is_voided_half(result, db, saved)

  closed_on = Set.of(saved.closure()?.proof_ids else [])
  var marks = List<Mark>()
  for id in closed_on {
    invariant if db.has_numbered_batches() {
      marks.all_distinct(mark => mark.batch.id)
        and every mark in marks { not _rest.has(mark.batch.id) }
    }

    if db.batches.get(id) is some(made) and made.voiding is not none {
      marks.push(Mark { batch: batch_log.row_of(db, made), verdict: :lapsed })
    }
  }

  marks
}

// The batches that had the symptom up to the day of the fix, or so far if there's none, latest
// first.
pub fn lead_up(db: State, saved: Case, batches: [Batch]) -> List<BatchRow> {
  var found = batches.filter(it => it.shows(saved.problem.symptom_id))
  if saved.fix() is some(fix) { found.retain(it => not evidence.follows(fix, it)) }
  found.sort_by(it => it.made_on.day_number())
  found.reversed().map(it => batch_log.row_of(db, it))
}

table judge(has_symptom: Bool, is_counted: Bool, is_on_record: Bool, is_spare: Bool) -> Verdict? {
  true | _    | _    | _     => :recurrence
  _    | true | _    | _     => :counts
  _    | _    | true | _     => :lapsed
  _    | _    | _    | false => :discounted
  _    | _    | _    | true  => none
}

// ## What people have to be shown

pub spec fn is_true_of(marks: [Mark], db: State, saved: Case, batches: [Batch]) -> Bool {
  fix = saved.fix() else return marks.is_empty()
  are_fair(marks, db, saved, fix, batches)
    and are_complete(marks, db, saved, fix)
    and marks.all_distinct(mark => mark.batch.id)
    and marks.count(mark => mark.verdict is :counts) == progress.true_count(saved, batches)
}

spec fn are_fair(marks: [Mark], db: State, saved: Case, fix: Fix, batches: [Batch]) -> Bool {
  every mark in marks {
    db.batches.row(mark.batch.id) is some(made)
      and is_about(mark, made)
      and is_fair(mark.verdict, made, saved, fix, batches)
  }
}

spec fn are_complete(marks: [Mark], db: State, saved: Case, fix: Fix) -> Bool {
  every id: Int {
    if db.batches.row(id) is some(made) and has_to_show(made, saved, fix) {
      any mark in marks { is_about(mark, made) }
    }
  }
}

spec fn is_fair(verdict: Verdict, made: Batch, saved: Case, fix: Fix, batches: [Batch]) -> Bool {
  if evidence.is_recurrence(fix, made) { return verdict is :recurrence }
  has_come_back = progress.has_come_back(saved, batches)
  match verdict {
    :counts => evidence.is_proof(fix, made, batches) and not has_come_back
    :discounted => evidence.is_after_fix(fix, made)
      and not was_closed_on(saved, made)
      and any bad in batches {
        evidence.is_recurrence(fix, bad) and bad.made_on >= made.made_on
      }
    :lapsed => was_closed_on(saved, made) and (made.voiding is not none or has_come_back)
    :recurrence => false
  }
}

spec fn has_to_show(made: Batch, saved: Case, fix: Fix) -> Bool {
  if saved.is_open() {
    evidence.is_after_fix(fix, made)
  } else {
    evidence.is_recurrence(fix, made) or was_closed_on(saved, made)
  }
}

spec fn was_closed_on(saved: Case, made: Batch) -> Bool {
  saved.stage is :closed(_, _, closure) and closure.proof_ids.has(made.id)
}

spec fn is_about(mark: Mark, made: Batch) -> Bool {
  mark.batch.id == made.id
    and mark.batch.number == made.number
    and mark.batch.made_on == made.made_on
}
