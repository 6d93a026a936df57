// Closing a case.
import calls { Seen }
import server/backend { Tx }
import ./access
import ./case { Case, Closure }
import ./case_store
import ./evidence { Fix }
import ./progress
import ./reviews { Review }
import ./roles { Role }
import ./signature { Signature, sign }
import ./state { State }
import ./voided

// `voided_ids` are the voided recurrences that the screen listed. They aren't in a Review, since no
// other step has to wait for them to be read.
export mutation close(edit db: State, edit tx: Tx, seen: Seen<Review>, voided_ids: List<Int> = []) {
  // The screen that a case is closed from had every recurrence that's in the log.
  claim if succeeds
      and (old db).cases.row(seen.value.number) is some(was)
      and was.fix() is some(fix_made) {
    every id: Int {
      if (old db).batches.row(id) is some(made) and evidence.is_recurrence(fix_made, made) {
        seen.value.recurrence_ids.has(made.id)
      }
    }
  }

  // Each of them had been assessed.
  claim if succeeds
      and (old db).cases.row(seen.value.number) is some(was)
      and was.stage is :approved(_, given)
      and was.fix() is some(fix_made) {
    every id: Int {
      if (old db).batches.row(id) is some(made) and evidence.is_recurrence(fix_made, made) {
        given.has_assessed(made.id)
      }
    }
  }

  // A manager can close a case exactly when it's ready, and their screen is up to date.
  claim succeeds
    == (tx.role >= Role.manager.rank()
      and reviews.is_current(seen.value, old db)
      and (old db).cases.row(seen.value.number) is some(was)
      and progress.true_status(was, (old db).batches_on(was.problem.machine_id)) == :ready
      and every id: Int {
        if (old db).batches.row(id) is some(made) and voided.belongs_on(was, made) {
          voided_ids.has(made.id)
        }
      })

  access.permit(tx.role, :decide)
  saved = reviews.reviewed(db, seen)
  :approved(plan, approval) = saved.stage else fail calls.invalid("The plan hasn't been approved.")
  fix = saved.fix() else fail calls.invalid("The fix hasn't been recorded.")
  batches = db.batches_on(saved.problem.machine_id)
  if not saved.to_assess(batches).is_empty() {
    fail calls.invalid("A recurrence has to be assessed first.")
  }

  prove every made in batches {
    if evidence.is_recurrence(fix, made) {
      seen.value.recurrence_ids.has(made.id) and approval.has_assessed(made.id)
    }
  }

  closure = closing_record(db, fix, sign(tx))
  count = closure.proof_ids.size
  if count < approval.needed() {
    fail calls.invalid("The proof isn't in yet. The count is {count} of {approval.needed()}.")
  }

  prove progress.true_status(saved, batches) == :ready
  listed = Set.of(voided_ids)
  if voided.of(db, saved).any(it => not listed.has(it.id)) {
    fail calls.invalid(
      "A recurrence has been voided since you opened this screen. Look at the batches again."
    )
  }

  closed = Case { ..saved, stage: :closed(plan, approval, closure) }
  case_store.save(edit db, tx, closed, :closed(count))
}

fn closing_record(db: State, fix: Fix, signed: Signature) -> Closure {
  spec logged = db.batches_on(fix.problem.machine_id)
  claim result.proof_ids.size == logged.count(it => evidence.is_proof(fix, it, logged))
  claim every id in result.recurrence_ids {
    any made in logged { made.id == id and evidence.is_recurrence(fix, made) }
  }

  claim if db.has_numbered_batches() { db.bears_out(result, fix) }

  // No batch counts twice.
  claim if db.has_numbered_batches() { result.proof_ids.all_distinct(id => id) }

  batches = db.batches_on(fix.problem.machine_id)
  Closure {
    proof_ids: evidence.clean_run(fix, batches).map(it => it.id),
    recurrence_ids: evidence.recurrences(fix, batches).map(it => it.id),
    signed,
  }
}
