// Keeping a plan although its symptom has come back. The other answer is `plans.send_back`.
import calls { Seen }
import server/backend { Tx }
import ./access
import ./case { Approval, Assessment, Case, Target }
import ./case_store
import ./prose { Prose }
import ./reviews { Review }
import ./roles { Role }
import ./signature { sign }
import ./state { State }

// `target` is the number of batches that the case needs from now on.
export mutation keep_plan(
  edit db: State,
  edit tx: Tx,
  seen: Seen<Review>,
  reason: Prose,
  target: Target,
) {
  spec was = (old db).cases.row(seen.value.number)
  claim succeeds
    == (tx.role >= Role.manager.rank()
      and reviews.is_current(seen.value, old db)
      and was is some(waiting)
      and waiting.stage is :approved(_, given)
      and not waiting.authors.has(tx.user_id)
      and (old db).batches_on(waiting.problem.machine_id).any(it => waiting.has_to_assess(it))
      and target >= given.needed())

  // Nothing is assessed unseen, and the case then needs the number that was set.
  claim if succeeds {
    db.cases.row(seen.value.number)?.approval() is some(kept)
      and kept.needed() == target
      and kept.assessments.last() is some(added)
      and every id in added.batch_ids { seen.value.recurrence_ids.has(id) }
  }

  // The history has the reason that was typed.
  claim if succeeds {
    number = seen.value.number
    db.history.row((number, (old db).history.count_under(number)))?.step
        is some(:assessed(_, written, _))
      and written == reason
  }

  access.permit(tx.role, :decide)
  saved = reviews.reviewed(db, seen)
  :approved(plan, approval) = saved.stage else fail calls.invalid("The plan hasn't been approved.")
  if access.is_author(tx.user_id, saved) {
    fail calls.forbidden("You worked on this plan, so another quality manager has to keep it.")
  }

  batch_ids = saved.to_assess(db.batches_on(saved.problem.machine_id)).map(it => it.id)
  if batch_ids.is_empty() { fail calls.invalid("There's no recurrence to assess.") }
  if target < approval.needed() {
    fail calls.invalid("The number can't be lowered from {approval.needed()}.", field: "target")
  }

  var kept = copy approval
  kept.assessments.push(Assessment { batch_ids, target, signed: sign(tx) })
  assessed = Case { ..saved, stage: :approved(plan, kept) }
  case_store.save(edit db, tx, assessed, :assessed(batch_ids, reason, target))
}
