// The rules that every change has to keep. Each is tested before a change is saved, and
// `proved require` has `stet prove` show that no mutation can break it.
part of state

pub State is saved_state.Stored {
  keeps_members = true
  keeps_jobs = true
  staff_role = Role.manager.rank()  // The lowest rank for an export that takes `Staff`.

  fn rules(before: State, after: State, edit tx: saved_state.Tx) {
    // A new table won't compile until it's listed here. Give it rules below.
    State { names: _, senders: _, entries: _, batches: _, cases: _, history: _ } = after

    people_rules(before, after, edit tx)
    list_rules(before, after, edit tx)
    batch_rules(before, after, edit tx)
    case_rules(before, after, edit tx)
    history_rules(before, after, edit tx)
    author_rules(before, after, edit tx)
    approval_rules(before, after, edit tx)

    // The rules for closing stay here, since this function needs a `proved require` of its own to
    // pass the groups' on to each mutation. Otherwise it would have to prove them of any two
    // states.
    is_manager = tx.role >= Role.manager.rank()
    closures_are_earned = tx.keeps_rule(
      "a case is closed only by a manager, with an approved plan and a true record of enough proof",
      after.cases.all_changes(
        before.cases,
        (_, was, now) => now is some(later)
          and has_earned_closure(after, was, later, sign(tx), is_manager),
      ),
    )
    proved require closures_are_earned

    closures_are_assessed = tx.keeps_rule(
      "no case closes with a recurrence that hasn't been assessed under its approval",
      after.cases.all_changes(before.cases, (_, _, now) => match now?.stage {
        some(:closed(_, approval, closure)) => {
          assessed = approval.assessed_ids()
          closure.recurrence_ids.all(id => assessed.has(id))
        }
        else => true
      }),
    )
    proved require closures_are_assessed
  }

  fn invariants(before: State, after: State, edit checks: saved_state.Checks) {
    // A start has an empty `before`, and tests every row. A change relies on the proof instead.
    // That proof takes this guard for granted, so test/other_release.stet tries it.
    starts_valid = before.batches.size() > 0 or after.has_valid_rows()
    checks.guard_rule("the saved rows are valid", starts_valid)
    proved require if before.is_valid() and starts_valid and checks.have_passed() {
      after.is_valid()
    }
  }
}

// ## People

fn people_rules(before: State, after: State, edit tx: saved_state.Tx) {
  is_manager = tx.role >= Role.manager.rank()

  own_name = after.names.all_changes(before.names, (id, _, _) => id == tx.user_id)
  tx.guard_rule("only a manager can set someone else's name", own_name or is_manager)

  signers_differ = after.names.all_changes(before.names, (id, was, now) => {
    key = spelling.key(now else return true)

    // Only an admin who is added at start-up names themselves, and that mustn't be refused.
    is_new_admin = was is none and id == tx.user_id and tx.role >= Role.admin.rank()
    is_own = was is some(earlier) and spelling.key(earlier) == key
    is_new_admin or is_own or after.names.count_by(it => it.name, key) <= 1
  })

  tx.guard_rule("no account is given another's name", signers_differ)

  // Disabling someone changes no row here, so this reads them all. Only unused ones are kept.
  tx.guard_rule(
    "no invitation outlasts its sender's right to send it",
    after.senders.all().to_list().all(((id, sender_id)) => is_backed(tx.members, id, sender_id)),
  )
}

// An admin may give an invitee a role that the sender couldn't, so the two roles are only compared
// when the sender is given one.
fn is_backed(accounts: members.Members, invitee_id: Str, sender_id: Str) -> Bool {
  (some(invitee), some(sender)) =
    (accounts.get(invitee_id), accounts.get(sender_id)) else return false
  has_new_role = accounts.new_roles().any(it => it.id == sender_id)
  is_for_admins = has_new_role and invitee.role > Role.operator.rank()
  invitee.invited
    and not sender.disabled
    and sender.role >= if is_for_admins { Role.admin.rank() } else { Role.manager.rank() }
}

// ## Machines and symptoms

fn list_rules(before: State, after: State, edit tx: saved_state.Tx) {
  is_manager = tx.role >= Role.manager.rank()

  lists_are_kept = tx.keeps_rule(
    "only a manager changes the lists, and nothing is taken off them",
    after.entries.all_changes(before.entries, (_, _, now) => is_manager and now is not none),
  )
  proved require lists_are_kept

  names_are_free = after.entries.all_new_values(
    before.entries,
    it => entry.name_key(it.kind, it.name),
    key => after.entries.count_by(it => it.name, key) <= 1,
  )
  tx.guard_rule("no machine or symptom is given another's name", names_are_free)
}

// ## Batches

fn batch_rules(before: State, after: State, edit tx: saved_state.Tx) {
  is_manager = tx.role >= Role.manager.rank()

  numbers_are_free = after.batches.all_new_values(
    before.batches,
    it => batch.number_key(it.machine_id, it.number),
    key => after.batches.count_by(it => it.number, key) <= 1,
  )
  tx.guard_rule("no batch is logged under a number that's in use on its machine", numbers_are_free)

  batches_are_signed = tx.keeps_rule(
    "a new batch and its symptoms are signed by whoever logs it, and it isn't void",
    after.batches.all_changes(before.batches, (_, was, now) => {
      was is not none or (now is some(new) and is_new_batch(new, sign(tx)))
    }),
  )
  proved require batches_are_signed

  batches_stay = tx.keeps_rule(
    "a logged batch only gains signed symptoms, or is voided by someone who may",
    after.batches.all_changes(before.batches, (_, was, now) => {
      earlier = was else return true
      now is some(later) and is_correction(earlier, later, sign(tx), is_manager)
    }),
  )
  proved require batches_stay
}

fn is_new_batch(new: Batch, signed: Signature) -> Bool {
  new.logged == signed and new.sightings.all(it => it.signed == signed) and new.voiding is none
}

fn is_correction(was: Batch, now: Batch, signed: Signature, is_manager: Bool) -> Bool {
  is_same_batch = now.id == was.id
    and now.number == was.number
    and now.machine_id == was.machine_id
    and now.made_on == was.made_on
    and now.note == was.note
    and now.logged == was.logged
  keeps_symptoms = was.sightings.all(sighting => now.sightings.has(sighting))
  signs_new_symptoms = now.sightings.all(it => was.sightings.has(it) or it.signed == signed)
  may_void = is_manager or (was.logged.by == signed.by and now.sightings.is_empty())
  is_same_batch
    and keeps_symptoms
    and signs_new_symptoms
    and was.voiding is none
    and (now.voiding is none or (may_void and now.voiding?.signed == signed))
}

// ## Any change to a case

fn case_rules(before: State, after: State, edit tx: saved_state.Tx) {
  is_manager = tx.role >= Role.manager.rank()
  is_investigator = tx.role >= Role.investigator.rank()

  endings_are_final = tx.keeps_rule(
    "a closed or canceled case never changes",
    after.cases.all_old_rows(
      before.cases,
      was => was.stage is not :closed(_, _, _) and was.stage is not :canceled,
    ),
  )
  proved require endings_are_final

  cases_stay = tx.keeps_rule(
    "a case keeps what it was opened with, and each change to it raises its revision",
    after.cases.all_changes(before.cases, (_, was, now) => {
      later = now else return false
      if was is some(earlier) { is_revision(earlier, later) } else { later.opened == sign(tx) }
    }),
  )
  proved require cases_stay

  steps_take_roles = tx.keeps_rule(
    "no operator changes a case, and only a manager sends its plan back or cancels it",
    after.cases.all_changes(before.cases, (_, _, now) => match now?.stage {
      some(:sent_back(_, _) | :canceled) => is_manager
      else => is_investigator
    }),
  )
  proved require steps_take_roles
}

// So a case that has the revision that a screen showed is just as that screen showed it.
fn is_revision(was: Case, now: Case) -> Bool {
  now.number == was.number
    and now.problem == was.problem
    and now.description == was.description
    and now.opened == was.opened
    and now.revision > was.revision
}

// ## A case's history

fn history_rules(before: State, after: State, edit tx: saved_state.Tx) {
  steps_are_recorded = tx.keeps_rule(
    "each change to a case adds a line to its history, which says what was done",
    after.cases.all_changes(before.cases, (number, was, now) => {
      lines_before = before.history.count_under(number)
      after.history.count_under(number) > lines_before
        and after.history.get((number, lines_before)) is some(line)
        and now is some(later)
        and describes(line.step, was, later)
    }),
  )
  proved require steps_are_recorded

  days_are_recorded = tx.keeps_rule(
    "each day that a fix is given goes in its case's history",
    after.cases.all_changes(before.cases, (number, was, now) => {
      day = now?.plan()?.fixed_on else return true
      was?.plan()?.fixed_on == day
        or after.history.get((number, before.history.count_under(number)))?.step.fixed_on() == day
    }),
  )
  proved require days_are_recorded

  history_stays = tx.keeps_rule(
    "the history is only added to, in the name of whoever is acting",
    after.history.all_changes(
      before.history,
      (_, was, now) => was is none and now?.signed == sign(tx),
    ),
  )
  proved require history_stays
}

fn describes(step: Step, was: Case?, now: Case) -> Bool {
  earlier = was else return now.stage is :investigating and step == :opened(now.description)
  match now.stage {
    :investigating => false
    :proposed(plan) => step == :proposed(plan) or (step is :taken_from(_, taken) and taken == plan)
    :sent_back(_, reason) => step == :sent_back(reason)
    :approved(plan, approval) if earlier.approval() == approval =>
      step is :fixed(day) and plan.fixed_on == day
    :approved(_, approval) => if approval.assessments.last() is some(added) {
      step is :assessed(batch_ids, _, target)
        and batch_ids == added.batch_ids
        and target == added.target
    } else {
      step is :approved_on(target, _) and target == approval.target
    }
    :closed(_, _, closure) => step == :closed(closure.proof_ids.size)
    :canceled => step is :canceled(_)
  }
}

// ## Who wrote a plan

fn author_rules(before: State, after: State, edit tx: saved_state.Tx) {
  authors_are_known = tx.keeps_rule(
    "whoever writes a plan is one of its authors from then on",
    after.cases.all_changes(
      before.cases,
      (_, was, now) => now is some(later) and credits_authors(was, later, tx.user_id),
    ),
  )
  proved require authors_are_known

  taken_plans_are_true = tx.keeps_rule(
    "only a case with no plan takes one, from a closed case, with its words and authors",
    after.history.all_changes(before.history, ((number, _), _, now) => match now?.step {
      some(:taken_from(source_number, plan)) => before.cases.get(number)?.stage
          == some(:investigating)
        and before.cases.get(source_number) is some(source)
        and after.cases.get(number) is some(saved)
        and is_taken(plan, source, saved)
      else => true
    }),
  )
  proved require taken_plans_are_true
}

fn credits_authors(was: Case?, now: Case, user_id: Str) -> Bool {
  earlier = was else return now.plan() is none
  is_written =
    now.plan() is not none and now.plan() != earlier.plan() and not only_dates_fix(earlier, now)
  earlier.authors.all(author => now.authors.has(author))
    and (not is_written or now.authors.has(user_id))
}

fn is_taken(plan: Plan, source: Case, now: Case) -> Bool {
  :closed(closed_on, _, _) = source.stage else return false
  source.problem.symptom_id == now.problem.symptom_id
    and plan == Plan { cause: closed_on.cause, fix: closed_on.fix, fixed_on: none }
    and now.stage == :proposed(plan)
    and source.authors.all(author => now.authors.has(author))
}

// Whether all that's new in an approved plan is the day of its fix, which it didn't have before.
fn only_dates_fix(was: Case, now: Case) -> Bool {
  was.stage is :approved(undated, _)
    and now.stage is :approved(dated, _)
    and undated == Plan { ..dated, fixed_on: none }
}

// ## Approvals and assessments

fn approval_rules(before: State, after: State, edit tx: saved_state.Tx) {
  is_manager = tx.role >= Role.manager.rank()

  approvals_are_sound = tx.keeps_rule(
    "a plan is approved or kept by a manager who isn't an author, and only while it's unchanged",
    after.cases.all_changes(
      before.cases,
      (_, was, now) => now is some(later) and has_sound_approval(was, later, sign(tx), is_manager),
    ),
  )
  proved require approvals_are_sound

  approvals_are_guided = tx.keeps_rule(
    "an approval's line has the log's guide, and a reason if it's for fewer batches",
    after.history.all_changes(before.history, ((number, _), _, now) => match now?.step {
      some(:approved_on(target, basis)) =>
        after.cases.get(number) is some(saved) and is_guided(after, saved, target, basis)
      else => true
    }),
  )
  proved require approvals_are_guided

  assessments_are_sound = tx.keeps_rule(
    "an assessment is of just the unassessed recurrences, and never lowers the number",
    after.cases.all_changes(
      before.cases,
      (_, was, now) => now is some(later) and has_sound_assessments(after, was, later),
    ),
  )
  proved require assessments_are_sound
}

fn has_sound_approval(was: Case?, now: Case, signed: Signature, is_manager: Bool) -> Bool {
  approval = now.approval() else return true
  earlier = was else return false
  is_same_plan = now.plan() == earlier.plan()
  if earlier.approval() == approval { return is_same_plan or only_dates_fix(earlier, now) }

  // This is a new approval, or else a new assessment.
  latest = approval.assessments.last()?.signed else approval.signed
  is_same_plan and is_manager and latest == signed and not now.authors.has(signed.by)
}

// A rule doesn't know the factory's date, so only `plans.approve` vouches for the figures of a plan
// whose fix is still to be made.
fn is_guided(db: State, saved: Case, target: Int, basis: Basis) -> Bool {
  if saved.fix() is some(fix)
      and basis.guide != guide.of(fix.problem, fix.made_on, db.batches_on(fix.problem.machine_id)) {
    return false
  }

  suggested = guide.suggestion(basis.guide.before)
  basis.guide.suggested == suggested and (basis.reason is not none or target >= (suggested else 1))
}

fn has_sound_assessments(db: State, was: Case?, now: Case) -> Bool {
  approval = now.approval() else return true
  added = approval.assessments.last() else return true
  earlier = was else return false
  given = earlier.approval() else return false
  if approval == given { return true }
  approval.target == given.target
    and approval.signed == given.signed
    and approval.assessments == given.assessments + [added]
    and added.target >= given.needed()
    and not added.batch_ids.is_empty()
    and added.batch_ids == earlier.to_assess(db.batches_on(now.problem.machine_id)).map(it => it.id)
}

// ## Closing, whose rules are in `State.rules` itself

fn has_earned_closure(
  db: State,
  was: Case?,
  now: Case,
  signed: Signature,
  is_manager: Bool,
) -> Bool {
  :closed(plan, approval, closure) = now.stage else return true
  fix = Fix { problem: now.problem, made_on: plan.fixed_on else return false }
  batches = db.batches_on(now.problem.machine_id)
  was?.stage == some(:approved(plan, approval))
    and is_manager
    and closure.signed == signed
    and closure.proof_ids == evidence.clean_run(fix, batches).map(it => it.id)
    and closure.proof_ids.size >= approval.needed()
    and closure.recurrence_ids == evidence.recurrences(fix, batches).map(it => it.id)
}
