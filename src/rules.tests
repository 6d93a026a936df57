// These tests break each rule in rules.stet on purpose. The mutations never do, so nothing else
// would notice if a rule were weakened or removed.
import ./batch { made, signed_by, voided }
import ./case { Approval, Assessment, Stage, Target }
import ./evidence { Problem }
import ./factory { capping, coater, february, specks }
import ./guide { Guide, Rate }
import ./prose { Prose }
import ./sample_rows {
  approval_by, assessment, case_at, closed_on, event_by, holding, kept_by_max, punches,
  reset_and_proved,
}

fn is_allowed(before: State, user_id: Str, role: Role, make_edit: fn(edit State)) -> Bool {
  var after = copy before, tx = saved_state.fake_tx(user_id, Moment.epoch(), role.rank())
  make_edit(edit after)
  saved_state.run_rules(before, after, edit tx)
  tx.broken_rule is none
}

test "only a manager can set someone else's name" {
  expect is_allowed(State {}, "ann", :operator, db => db.names.put("ann", "Ann"))
  expect not is_allowed(State {}, "ian", :investigator, db => db.names.put("ann", "Ann"))
  expect is_allowed(State {}, "mia", :manager, db => db.names.put("ann", "Ann"))
}

test "no account is given another's name, but saved twins keep theirs" {
  var before = State {}
  before.names.put("ian", "Ian")
  before.names.put("ada", "Ada")
  for id in ["ada", "new"] {
    expect is_allowed(before, "ada", :admin, db => db.names.put(id, "Ian B"))
    expect not is_allowed(before, "ada", :admin, db => db.names.put(id, " I\u{200b}AN"))
  }

  for role in Role.all {
    expect is_allowed(before, "new", role, db => db.names.put("new", "Ian")) == (role is :admin)
  }

  before.names.put("twin", "Ian")
  expect is_allowed(before, "mia", :manager, db => db.names.put("twin", "IAN"))
  expect is_allowed(before, "mia", :manager, db => db.names.remove("twin"))
}

// Whether a change may keep an invitation, if it leaves the sender and the invitee like this.
fn may_keep_invitation(sender: Role, invitee: Role, is_disabled: Bool) -> Bool {
  var db = State {}, tx = saved_state.fake_tx("admin", Moment.epoch(), Role.admin.rank())
  ids = [("ada", sender), ("spare", invitee)].map(((name, role)) => {
    added = members.add_account(edit tx, "{name}@example.com", members.no_password(), database)
    members.set_role(edit tx, added.id, role.rank(), members.allowed_by_app(), database)
    copy added.id
  })

  if is_disabled {
    members.disable(edit tx, ids[0], members.allowed_by_app(), database)
  }

  db.senders.put(ids[1], ids[0])
  saved_state.run_rules(db, db, edit tx)
  tx.broken_rule is none
}

test may_keep_invitation {
  :admin, :admin, false           => true
  :admin, :operator, true         => false
  :manager, :operator, false      => true
  :manager, :investigator, false  => false
  :investigator, :operator, false => false
}

test "only a manager changes the lists, and nothing is taken off them" {
  var before = State {}
  before.entries.put(1, Entry { kind: :machine, name: "Press" })
  added = Entry { kind: :machine, name: "Coater" }
  expect is_allowed(before, "mia", :manager, db => db.entries.put(2, added))
  expect not is_allowed(before, "ian", :investigator, db => db.entries.put(2, added))
  expect not is_allowed(before, "mia", :manager, db => db.entries.remove(1))
}

test "no machine or symptom is given another's name, but saved twins can be retired" {
  (first, twin) =
    (Entry { kind: :machine, name: "Press 1" }, Entry { kind: :machine, name: "Press  1" })
  var before = State {}
  before.entries.put(1, first)
  before.entries.put(2, Entry { ..first, name: "Coater" })
  for id in [2, 3] {
    expect not is_allowed(before, "mia", :manager, db => db.entries.put(id, twin))
  }

  expect is_allowed(before, "mia", :manager, db => db.entries.put(3, Entry {
    ..twin,
    kind: :symptom,
  }))

  before.entries.put(3, twin)
  retired = Entry { ..twin, is_retired: true }
  expect is_allowed(before, "mia", :manager, db => db.entries.put(3, retired))
}

test "no batch is logged under a number that's in use, but saved twins can be voided" {
  twin = Batch { ..made(2, 3), number: "B1\u{200b}" }
  var before = State {}
  before.batches.put(1, made(1, 3))
  expect not is_allowed(before, "olga", :operator, db => db.batches.put(2, twin))
  elsewhere = Batch { ..twin, machine_id: coater }
  expect is_allowed(before, "olga", :operator, db => db.batches.put(2, elsewhere))

  before.batches.put(2, twin)
  expect is_allowed(before, "mia", :manager, db => db.batches.put(2, voided(twin)))
}

test "a new batch and its symptoms are signed by whoever logs it, and it isn't void" {
  expect is_allowed(State {}, "olga", :operator, db => db.batches.put(1, made(1, 3, [capping])))
  expect not is_allowed(State {}, "mia", :manager, db => db.batches.put(1, made(1, 3)))

  with_olgas_symptom = Batch { ..made(1, 3, [capping]), logged: signed_by("mia") }
  expect not is_allowed(State {}, "mia", :manager, db => db.batches.put(1, with_olgas_symptom))
  expect not is_allowed(State {}, "olga", :operator, db => db.batches.put(1, voided(made(1, 3))))
}

test "a logged batch only gains signed symptoms, or is voided by someone who may" {
  (clean, faulty, worse) = (made(1, 3), made(2, 3, [capping]), made(2, 3, [capping, specks]))
  var before = State {}
  before.batches.put(1, clean)
  before.batches.put(2, faulty)
  expect is_allowed(before, "olga", :operator, db => db.batches.put(2, worse))
  expect not is_allowed(before, "ian", :admin, db => db.batches.put(2, worse))
  expect not is_allowed(before, "olga", :admin, db => db.batches.put(2, made(2, 3)))
  expect not is_allowed(before, "mia", :manager, db => db.batches.put(2, made(2, 3, [specks])))
  expect not is_allowed(before, "mia", :manager, db => db.batches.put(1, made(1, 4)))
  expect not is_allowed(before, "mia", :manager, db => db.batches.remove(1))

  expect is_allowed(before, "olga", :operator, db => db.batches.put(1, voided(clean, "olga")))
  expect is_allowed(before, "mia", :manager, db => db.batches.put(2, voided(faulty, "mia")))
  expect not is_allowed(before, "ian", :operator, db => db.batches.put(1, voided(clean, "ian")))
  expect not is_allowed(before, "olga", :operator, db => db.batches.put(2, voided(faulty, "olga")))
  expect not is_allowed(before, "mia", :manager, db => db.batches.put(1, voided(clean, "olga")))
}

test "nothing else about a batch changes, and a voided one stays void" {
  var before = State {}
  before.batches.put(1, made(1, 3))
  before.batches.put(2, voided(made(2, 3)))
  for altered in [
    Batch { ..made(1, 3), id: 3 },
    Batch { ..made(1, 3), number: "B3" },
    Batch { ..made(1, 3), machine_id: coater },
    Batch { ..made(1, 3), note: "All was well" },
    Batch { ..made(1, 3), logged: signed_by("mia") },
  ] {
    expect not is_allowed(before, "mia", :admin, db => db.batches.put(1, altered))
  }

  expect not is_allowed(before, "mia", :admin, db => db.batches.put(2, made(2, 3)))
}

// ## Cases

// Whether this user may save the case, with a new revision and a fitting line in its history.
fn may_save(before: State, user_id: Str, role: Role, changed: Case, step: Step? = none) -> Bool {
  line = Event { step: step else step_to(changed), signed: signed_by(user_id) }
  is_allowed(before, user_id, role, db => {
    db.cases.put(1, Case { ..changed, revision: changed.revision + 1 })
    db.history.put((1, before.history.size()), line)
  })
}

fn basis_of(seen: Int, batches: Int, suggested: Int?, reason: Prose? = none) -> Basis {
  Basis { guide: Guide { before: Rate { seen, batches }, suggested }, reason }
}

const no_guide = basis_of(0, 0, none)

fn step_to(changed: Case) -> Step {
  match changed.stage {
    :investigating => :opened(changed.description)
    :proposed(plan) => :proposed(plan)
    :sent_back(_, reason) => :sent_back(reason)
    :approved(_, approval) => if approval.assessments.last() is some(added) {
      :assessed(added.batch_ids, "It stands", added.target)
    } else {
      :approved_on(approval.target, no_guide)
    }
    :closed(_, _, closure) => :closed(closure.proof_ids.size)
    :canceled => :canceled("A mistake")
  }
}

test "a closed or canceled case never changes" {
  closure = Closure { proof_ids: [], recurrence_ids: [], signed: signed_by("mia") }
  closed = case_at(:closed(punches, approval_by("mia"), closure))
  expect not may_save(holding(closed), "mia", :manager, case_at(:canceled))
  expect may_save(holding(case_at(:investigating)), "mia", :manager, case_at(:canceled))
  expect not may_save(holding(case_at(:canceled)), "mia", :manager, case_at(:investigating))
  revived = case_at(:proposed(punches), ["mia"])
  expect not may_save(holding(case_at(:canceled)), "mia", :manager, revived)
}

test "a case keeps what it was opened with, and each change to it raises its revision" {
  (before, canceled) = (holding(case_at(:investigating)), case_at(:canceled))
  expect may_save(before, "mia", :manager, canceled)
  for altered in [
    Case { ..canceled, number: 2 },
    Case { ..canceled, problem: Problem { machine_id: coater, symptom_id: capping } },
    Case { ..canceled, description: "Nothing much" },
    Case { ..canceled, opened: signed_by("mia") },
    Case { ..canceled, revision: -1 },
  ] {
    expect not may_save(before, "mia", :manager, altered)
  }

  expect not may_save(State {}, "mia", :manager, case_at(:investigating))  // in Ian's name
}

test "no operator changes a case, and only a manager sends its plan back or cancels it" {
  (opened, proposed) = (case_at(:investigating), case_at(:proposed(punches), ["ian"]))
  for role in Role.all {
    expect may_save(State {}, "ian", role, opened) == (role != :operator)
    expect may_save(holding(opened), "ian", role, proposed) == (role != :operator)
    for stage in [Stage.sent_back(punches, "No"), :canceled] {
      expect may_save(holding(proposed), "ian", role, case_at(stage, ["ian"]))
        == (role is :manager | :admin)
    }
  }
}

test "each change to a case adds a line to its history, which says what was done" {
  undated = Plan { ..punches, fixed_on: none }
  (proposed, approved) = (Stage.proposed(undated), Stage.approved(undated, approval_by("mia")))
  changes: List<(Text, Stage, Stage, Step, Step)> = [
    ("ian", :investigating, proposed, :proposed(undated), :proposed(punches)),
    ("mia", proposed, :sent_back(undated, "No"), :sent_back("No"), :sent_back("Nearly")),
    ("mia", proposed, approved, :approved_on(2, no_guide), :approved_on(20, no_guide)),
    ("mia", proposed, approved, :approved_on(2, no_guide), :approved(2)),
    (
      "ian",
      approved,
      :approved(punches, approval_by("mia")),
      :fixed(february(10)),
      :fixed(february(9)),
    ),
    ("mia", approved, :canceled, :canceled("A mistake"), :closed(2)),
  ]

  for (user_id, from, to, right, wrong) in changes {
    (before, changed) = (holding(case_at(from, ["ian"])), case_at(to, ["ian"]))
    expect may_save(before, user_id, :manager, changed, right)
    expect not may_save(before, user_id, :manager, changed, wrong)
    unrecorded = Case { ..changed, revision: 1 }
    expect not is_allowed(before, user_id, :manager, db => db.cases.put(1, unrecorded))
  }
}

test "each day that a fix is given goes in its case's history" {
  before = holding(case_at(:proposed(punches), ["mia"]))
  moved = Plan { ..punches, fixed_on: february(12) }
  expect may_save(before, "mia", :manager, case_at(:proposed(moved), ["mia"]))
  expect may_save(before, "mia", :manager, case_at(:sent_back(punches, "No"), ["mia"]))
  expect not may_save(before, "mia", :manager, case_at(:sent_back(moved, "No"), ["mia"]))
}

test "a case begins with an investigation, and never goes back to one" {
  opened = case_at(:investigating)
  expect not may_save(State {}, "ian", :admin, opened, :opened("Something else"))
  expect not may_save(State {}, "ian", :admin, case_at(:canceled), step_to(opened))
  expect not may_save(holding(case_at(:proposed(punches))), "ian", :admin, opened)
}

test "the history is only added to, in the name of whoever is acting" {
  before = holding(case_at(:investigating))
  expect is_allowed(before, "mia", :manager, db => db.history.put((1, 1), event_by("mia")))
  expect not is_allowed(before, "mia", :manager, db => db.history.put((1, 1), event_by("ian")))
  expect not is_allowed(before, "mia", :manager, db => db.history.put((1, 0), event_by("mia")))
  expect not is_allowed(before, "mia", :manager, db => db.history.remove((1, 0)))
}

test "whoever writes a plan is one of its authors from then on" {
  before = holding(case_at(:proposed(punches), ["ian"]))
  dies = Stage.proposed(Plan { ..punches, fix: "New dies" })
  expect may_save(before, "mia", :manager, case_at(dies, ["ian", "mia"]))
  expect not may_save(before, "mia", :manager, case_at(dies, [each("ian", "mia")]))
}

// The source is case 2, and batches 1 and 2 are its proof.
fn holding_both(saved: Case, source: Case) -> State {
  var db = holding(saved)
  db.cases.put(2, source)
  for id in 1..=2 { db.batches.put(id, made(id, 11, [], coater)) }
  db
}

// Whether Ivy may save this plan in case 1, as taken from case 2.
fn may_take(from: Stage, source: Case, plan: Plan, authors: List<Text> = ["max", "ivy"]) -> Bool {
  before = holding_both(case_at(from), source)
  may_save(before, "ivy", :investigator, case_at(:proposed(plan), authors), :taken_from(2, plan))
}

test "only a case with no plan takes one, from a closed case, with its words and authors" {
  undated = Plan { ..punches, fixed_on: none }
  on_coater = Problem { machine_id: coater, symptom_id: capping }
  closed = closed_on([1, 2], [], approval: approval_by("mia"))
  source = Case { ..closed, number: 2, problem: on_coater, authors: ["max"] }
  expect may_take(:investigating, source, undated)
  expect not may_take(:investigating, source, undated, [each("max", "ivy")])
  for from in [Stage.proposed(punches), :sent_back(punches, "No")] {
    expect not may_take(from, source, undated)
  }

  for plan in [punches, Plan { ..undated, cause: "Rust" }, Plan { ..undated, fix: "New dies" }] {
    expect not may_take(:investigating, source, plan)
  }

  for unlisted in [
    Case { ..source, stage: :approved(punches, approval_by("mia")) },
    Case { ..source, problem: Problem { ..on_coater, symptom_id: specks } },
  ] {
    expect not may_take(:investigating, unlisted, undated)
  }

  // Nor is the line added without the plan.
  before = holding_both(case_at(:investigating, ["max"]), source)
  line = Event { step: :taken_from(2, undated), signed: signed_by("ivy") }
  expect not is_allowed(before, "ivy", :investigator, db => db.history.put((1, 1), line))
}

test "an approval is from a manager who isn't an author, and lasts only as long as its plan" {
  proposed = holding(case_at(:proposed(punches), ["ian"]))
  by_mia = case_at(:approved(punches, approval_by("mia")), ["ian"])
  by_ian = case_at(:approved(punches, approval_by("ian")), ["ian"])
  expect may_save(proposed, "mia", :manager, by_mia)
  expect not may_save(proposed, "mia", :investigator, by_mia)
  expect not may_save(proposed, "ian", :admin, by_mia)
    and not may_save(proposed, "ian", :admin, by_ian)

  backdated =
    case_at(:approved(Plan { ..punches, fixed_on: february(1) }, approval_by("mia")), ["ian"])
  expect not may_save(holding(by_mia), "ian", :investigator, backdated, :fixed(february(1)))
}

test "no other plan slips in with an approval or a day, and nobody signs for the approver" {
  undated = Plan { ..punches, fixed_on: none }
  proposed = holding(case_at(:proposed(punches)))
  expect not may_save(proposed, "mo", :manager, case_at(:approved(punches, approval_by("mia"))))

  awaiting_fix = holding(case_at(:approved(undated, approval_by("mia"))))
  expect not may_save(awaiting_fix, "mo", :manager, case_at(:approved(punches, approval_by("mo"))))
  swapped = case_at(:approved(Plan { ..punches, fix: "Do nothing" }, approval_by("mia")), ["ian"])
  expect not may_save(awaiting_fix, "ian", :investigator, swapped, :fixed(february(10)))
}

// The symptom was in one of two batches before the fix.
fn may_approve(plan: Plan, target: Target, basis: Basis) -> Bool {
  var before = holding(case_at(:proposed(plan)))
  for row in [made(1, 9, [capping]), made(2, 10)] { before.batches.put(row.id, row) }
  approved = case_at(:approved(plan, Approval { target, signed: signed_by("mia") }))
  may_save(before, "mia", :manager, approved, :approved_on(target, basis))
}

test "an approval's line has the log's guide, and a reason if it's for fewer batches" {
  for plan in [punches, Plan { ..punches, fixed_on: none }] {
    expect may_approve(plan, 6, basis_of(1, 2, 6))
    expect may_approve(plan, 5, basis_of(1, 2, 6, "A short campaign"))
    expect not may_approve(plan, 5, basis_of(1, 2, 6))
    expect not may_approve(plan, 5, basis_of(1, 2, 5))
  }

  expect not may_approve(punches, 5, basis_of(2, 2, 3))
}

test "a case is closed only by a manager, with an approved plan and enough proof" {
  closure = Closure { proof_ids: [1, 2], recurrence_ids: [], signed: signed_by("mia") }
  approval = Approval { ..kept_by_max, assessments: [assessment([3])] }
  closed = case_at(:closed(punches, approval, closure))
  var before = holding(case_at(:approved(punches, approval)))
  before.batches.put(1, made(1, 11))
  expect not may_save(before, "mia", :manager, closed)
  expect not may_save(before, "mia", :manager, closed_on([1], [], approval: approval))
  before.batches.put(2, made(2, 12))
  expect may_save(before, "mia", :manager, closed)
  expect not may_save(before, "mia", :investigator, closed)

  var unapproved = copy before
  unapproved.cases.put(1, case_at(:proposed(punches)))
  expect not may_save(unapproved, "mia", :manager, closed)

  before.batches.put(3, made(3, 13, [capping]))
  expect not may_save(before, "mia", :manager, closed)
  expect not may_save(before, "mia", :manager, closed_on([1, 2], [3], approval: approval))
}

test "a closing record has just the proof and the recurrences that are in the log" {
  before = reset_and_proved(kept_by_max)
  expect may_save(before, "mia", :manager, closed_on([3, 4, 5], [2]))
  expect not may_save(before, "mia", :manager, closed_on([3, 4, 5], [2]), :closed(2))
  for untrue in [
    closed_on([3, 4, 5], [2, 6]),  // This would excuse the next batch that's logged.
    closed_on([3, 4, 5], []),
    closed_on([3, 4], [2]),
    closed_on([1, 4, 5], [2]),
    closed_on([3, 3, 5], [2]),
    closed_on([3, 4, 5], [2], "mo"),
  ] {
    expect not may_save(before, "mia", :manager, untrue)
  }
}

test "a case closes only with each recurrence assessed, and as many batches as it now needs" {
  cases: List<(List<Assessment>, Bool)> = [
    ([], false),
    ([assessment([2], 3)], true),
    ([assessment([2], 4)], false),
  ]
  for (assessments, may_close) in cases {
    approval = Approval { ..approval_by("mia"), assessments }
    closed = closed_on([3, 4, 5], [2], approval: approval)
    expect may_save(reset_and_proved(approval), "mia", :manager, closed) == may_close
  }

  // An assessment can't come with the closing.
  expect not may_save(reset_and_proved(), "max", :manager, closed_on([3, 4, 5], [2], "max"))
}

fn kept_with(assessments: List<Assessment>, approval: Approval = approval_by("mia")) -> Case {
  case_at(:approved(punches, Approval { ..approval, assessments }), ["ian"])
}

test "a plan is only kept by a manager who isn't an author, in their own name" {
  var before = reset_and_proved()
  before.cases.put(1, kept_with([]))
  by_max = kept_with([assessment([2])])
  for role in Role.all {
    expect may_save(before, "max", role, by_max) == (role is :manager | :admin)
  }

  expect not may_save(before, "mia", :manager, by_max)
  expect not may_save(before, "ian", :admin, kept_with([assessment([2], 2, "ian")]))
  for untrue in [Step.assessed([3], "No", 2), :assessed([2], "No", 3), :approved_on(2, no_guide)] {
    expect not may_save(before, "max", :manager, by_max, untrue)
  }
}

test "an assessment is of just the unassessed recurrences, and never lowers the number" {
  (first, second) = (assessment([2], 4), assessment([6], 4))
  var before = reset_and_proved()
  before.cases.put(1, kept_with([first]))
  expect not may_save(before, "max", :manager, kept_with([first, assessment([], 4)]))
  before.batches.put(6, made(6, 11, [capping]))
  expect may_save(before, "max", :manager, kept_with([first, second]))
  for untrue in [
    kept_with([first, assessment([6], 3)]),
    kept_with([first, assessment([6, 7], 4)]),  // This would excuse the next batch that's logged.
    kept_with([first, assessment([2, 6], 4)]),
    kept_with([second]),
    kept_with([]),
    kept_with([first, second], Approval { ..approval_by("mia"), target: 4 }),
    kept_with([first, second], approval_by("max")),
  ] {
    expect not may_save(before, "max", :manager, untrue)
  }

  // Nor does an approval come with one.
  before.cases.put(1, case_at(:proposed(punches), ["ian"]))
  expect not may_save(before, "max", :manager, kept_with([assessment([2, 6])], approval_by("max")))
}
