// Closing a case.
import calls { Seen }
import server/backend { Tx }
import ./access
import ./case { Case, Closure }
import ./cases { Review }
import ./evidence
import ./signature { sign }
import ./state { State }

export mutation close(edit db: State, edit tx: Tx, seen: Seen<Review>) {
  // The screen that a case is closed from had every recurrence that's in the log.
  claim if succeeds
      and (old db).cases.row(seen.value.number) is some(was)
      and was.fix() is some(fix_made) {
    every id: Int {
      if (old db).batches.row(id) is some(made) and evidence.is_recurrence(fix_made, made) {
        seen.value.recurrence_ids.has(made.id)
      }
    }
  }

  access.permit(tx.role, :decide)
  saved = cases.reviewed(db, seen)
  :approved(plan, approval) = saved.stage else fail calls.invalid("The plan hasn't been approved.")
  fix = saved.fix() else fail calls.invalid("The fix hasn't been recorded.")
  batches = db.batches_on(saved.problem.machine_id)
  clean_run = evidence.clean_run(fix, batches)
  if clean_run.size < approval.target {
    fail calls.invalid(
      "The proof isn't in yet. The count is {clean_run.size} of {approval.target}."
    )
  }

  closure = Closure {
    proof_ids: clean_run.map(it => it.id),
    recurrence_ids: evidence.recurrences(fix, batches).map(it => it.id),
    signed: sign(tx),
  }

  closed = Case { ..saved, stage: :closed(plan, approval, closure) }
  cases.save(edit db, tx, closed, :closed(clean_run.size))
}
