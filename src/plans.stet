// Writing a case's plan or using a closed case's, approving it, and recording the day of the fix.
import calls { Edit, Seen }
import time { Date }
import server/backend { ServerZone, Tx }
import ../share/case_names { case_name }
import ./access
import ./case { Approval, Basis, Case, Plan, Target }
import ./case_guide
import ./case_store
import ./closed_plans
import ./days
import ./prose { Prose }
import ./reviews { Review }
import ./roles { Role }
import ./signature { sign }
import ./state { State }

// Saves a first plan or a changed one, and asks for its approval.
export mutation write(
  edit db: State,
  edit tx: Tx,
  zone: ServerZone,
  number: Int,
  change: Edit<Plan?>,
  confirmed_day: Date? = none,
) -> Plan? {
  // No fix is dated in the future.
  claim if succeeds and db.cases.row(number) is some(written) and written.fix() is some(fix) {
    fix.made_on <= zone.to_local(tx.now).date
  }

  // A fix is only given an old day that has been confirmed.
  claim if succeeds and db.cases.row(number)?.plan()?.fixed_on is some(day) {
    (old db).cases.row(number)?.plan()?.fixed_on == day
      or days.is_sure(day, zone.to_local(tx.now).date, confirmed_day)
  }

  access.permit(tx.role, :investigate)
  var saved = case_store.find_open(db, number)
  plan = change.over(saved.plan()) else fail calls.invalid("Write the cause and the fix.")
  if plan.fixed_on is some(day) {
    today = zone.to_local(tx.now).date
    check_has_come(day, today)
    if saved.plan()?.fixed_on != day { days.check_sure(day, today, confirmed_day) }
  }

  // Saving the same plan again keeps its approval, but one that was sent back is proposed afresh.
  if saved.plan() == plan and saved.stage is not :sent_back(_, _) { return plan }

  if not saved.authors.has(tx.user_id) { saved.authors.push(tx.user_id) }
  saved.stage = :proposed(plan)
  case_store.save(edit db, tx, saved, :proposed(plan))
  plan
}

// Gives a case its first plan, from a closed case about the same symptom. This takes no Review,
// since a closed case's words never change, and nor does an open case until it has a plan.
export mutation reuse(edit db: State, edit tx: Tx, number: Int, source_number: Int) {
  claim succeeds
    == (tx.role >= Role.investigator.rank()
      and (old db).cases.row(number) is some(was)
      and (old db).cases.row(source_number) is some(listed)
      and closed_plans.belongs_on(was, listed))

  // The case awaits approval with the same words and no day, and one new line says so.
  claim if succeeds {
    lines = (old db).history.count_under(number)
    (old db).cases.row(source_number)?.plan() is some(original)
      and db.cases.row(number)?.stage is some(:proposed(taken))
      and taken == Plan { cause: original.cause, fix: original.fix, fixed_on: none }
      and db.history.count_under(number) == lines + 1
      and db.history.row((number, lines))?.step == some(:taken_from(source_number, taken))
  }

  // Just the caller and the plan's earlier authors are kept from approving it.
  claim if succeeds and (old db).cases.row(number) is some(was) {
    (old db).cases.row(source_number) is some(listed)
      and db.cases.row(number) is some(now)
      and every id: Text {
        now.authors.has(id) == (id == tx.user_id or listed.authors.has(id) or was.authors.has(id))
      }
  }

  // The case that the plan came from doesn't change, and nor does its history.
  claim db.cases.row(source_number) == (old db).cases.row(source_number)
  claim every at: Int {
    db.history.row((source_number, at)) == (old db).history.row((source_number, at))
  }

  // No plan is ever replaced.
  claim if (old db).cases.row(number)?.plan() is some(earlier) {
    db.cases.row(number)?.plan() == earlier
  }

  access.permit(tx.role, :investigate)
  var saved = case_store.find_open(db, number)
  if saved.plan() is not none {
    fail calls.invalid("{case_name(number)} already has a plan.")
  }

  source = case_store.find(db, source_number)
  :closed(closed_on, _, _) =
    source.stage else fail calls.invalid("{case_name(source_number)} isn't a closed case.")
  if source.problem.symptom_id != saved.problem.symptom_id {
    fail calls.invalid("{case_name(source_number)} is about another symptom.")
  }

  // Otherwise a manager could approve their own words, once someone else had copied them.
  saved.authors.extend(source.authors)
  if not saved.authors.has(tx.user_id) { saved.authors.push(tx.user_id) }
  plan = Plan { ..closed_on, fixed_on: none }
  saved.stage = :proposed(plan)
  case_store.save(edit db, tx, saved, :taken_from(source_number, plan))
}

// The guide isn't in a Review, since new figures only matter if they now call for a reason.
export mutation approve(
  edit db: State,
  edit tx: Tx,
  zone: ServerZone,
  seen: Seen<Review>,
  target: Target,
  reason: Prose? = none,
) {
  spec was = (old db).cases.row(seen.value.number)
  claim succeeds
    == (tx.role >= Role.manager.rank()
      and reviews.is_current(seen.value, old db)
      and was is some(waiting)
      and waiting.stage is :proposed(_)
      and not waiting.authors.has(tx.user_id)
      and (reason is not none
        or target
          >= (case_guide.guide_to(
            waiting,
            (old db).batches_on(waiting.problem.machine_id),
            zone.to_local(tx.now).date,
          ).suggested else 1)))

  // The history has the figures of the log as it is now, and the reason that was typed.
  claim if succeeds and was is some(waiting) {
    line = db.history.row((waiting.number, (old db).history.count_under(waiting.number)))
    line?.step is some(:approved_on(number, basis))
      and number == target
      and case_guide.is_true_guide(basis.guide, waiting, old db, zone.to_local(tx.now).date)
      and basis.reason == reason
  }

  // What's approved is the plan of the revision that the manager saw, with the number that they
  // set.
  claim if succeeds {
    was?.revision == seen.value.revision
      and was?.stage is some(:proposed(shown))
      and db.cases.row(seen.value.number)?.stage
        == some(:approved(shown, Approval { target, signed: sign(tx) }))
  }

  access.permit(tx.role, :decide)
  saved = reviews.reviewed(db, seen)
  :proposed(plan) = saved.stage else fail calls.invalid("There's no plan waiting for approval.")
  if access.is_author(tx.user_id, saved) {
    fail calls.forbidden("You worked on this plan, so another quality manager has to approve it.")
  }

  batches = db.batches_on(saved.problem.machine_id)
  basis = Basis { guide: case_guide.guide_to(saved, batches, zone.to_local(tx.now).date), reason }
  if basis.guide.suggested is some(suggested) and target < suggested and reason is none {
    fail calls.invalid(
      "The log suggests {suggested} batches. To approve fewer, give a reason.",
      field: "reason",
    )
  }

  approved = Case { ..saved, stage: :approved(plan, Approval { target, signed: sign(tx) }) }
  case_store.save(edit db, tx, approved, :approved_on(target, basis))
}

// This also withdraws an approval, as when the number of batches has to change.
export mutation send_back(edit db: State, edit tx: Tx, seen: Seen<Review>, reason: Prose) {
  access.permit(tx.role, :decide)
  saved = reviews.reviewed(db, seen)
  plan = match saved.stage {
    :proposed(current) | :approved(current, _) => current
    else => fail calls.invalid("There's no plan to send back.")
  }

  refused = Case { ..saved, stage: :sent_back(plan, reason) }
  case_store.save(edit db, tx, refused, :sent_back(reason))
}

// For a plan that was approved before its fix was made. An earlier day would turn batches that the
// approver took for unfixed into proof, so that takes a new approval.
export mutation record_fix(
  edit db: State,
  edit tx: Tx,
  zone: ServerZone,
  seen: Seen<Review>,
  fixed_on: Date,
  confirmed_day: Date? = none,
) {
  claim if succeeds {
    days.is_sure(fixed_on, zone.to_local(tx.now).date, confirmed_day)
  }

  // The day that's saved is from that of the approval up to today.
  claim if succeeds {
    db.cases.row(seen.value.number)?.stage is some(:approved(dated, given))
      and dated.fixed_on == fixed_on
      and zone.to_local(given.signed.at).date <= fixed_on <= zone.to_local(tx.now).date
  }

  access.permit(tx.role, :investigate)
  saved = reviews.reviewed(db, seen)
  :approved(plan, approval) = saved.stage else fail calls.invalid("The plan hasn't been approved.")
  if plan.fixed_on is not none {
    fail calls.invalid("The fix is already recorded. To change its day, revise the plan.")
  }

  today = zone.to_local(tx.now).date
  check_has_come(fixed_on, today)
  if fixed_on < zone.to_local(approval.signed.at).date {
    fail calls.invalid(
      "That's before the approval. Put the day in the plan, to have it approved too.",
      field: "fixed_on",
    )
  }

  days.check_sure(fixed_on, today, confirmed_day)
  fixed = Case { ..saved, stage: :approved(Plan { ..plan, fixed_on }, approval) }
  case_store.save(edit db, tx, fixed, :fixed(fixed_on))
}

fn check_has_come(fixed_on: Date, today: Date) {
  if fixed_on > today {
    fail calls.invalid("A fix can't be dated in the future.", field: "fixed_on")
  }
}
