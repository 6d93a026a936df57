// One case, in full.
import time { Date }
import server/backend { Now, ServerZone, User }
import ./access
import ./account { Byline, byline }
import ./batch_log { BatchRow }
import ./case { Event, Plan, Step }
import ./case_guide
import ./case_list { CaseRow }
import ./case_store
import ./closed_plans { ClosedPlan }
import ./evidence
import ./faulty { FaultyLine }
import ./guide { Guide, Rate }
import ./left_out { LeftOut }
import ./reviews { Review }
import ./state { State }
import ./trail { Mark }
import ./voided

// `batches` are those that an assessment covered.
pub data HistoryLine { step: Step, byline: Byline, batches: List<BatchRow> }

// An assessment under the plan's present approval.
pub data AssessmentLine { batch_ids: List<Int>, target: Int, byline: Byline }

pub data CaseFile {
  row: CaseRow,
  review: Review,
  follows: Int?,  // the last case about the same problem
  description: Text,
  plan: Plan?,
  closed_plans: List<ClosedPlan>,
  is_author: Bool,  // whether this user has worked on the plan
  approved: Byline?,
  approved_for: Int?,  // An assessment may since have raised the number.
  assessments: List<AssessmentLine>,
  to_assess: List<BatchRow>,
  objection: Text?,  // why the plan was sent back
  guide: Guide,
  since_fix: Rate?,
  lead_up: List<BatchRow>,
  trail: List<Mark>,
  voided: List<FaultyLine>,
  left_out: LeftOut?,
  history: List<HistoryLine>,  // oldest first
}

export query get(user: User, db: State, now: Now, zone: ServerZone, number: Int) -> CaseFile {
  claim succeeds == (db.cases.row(number) is not none)

  // The screen has the case's true status and count.
  claim if db.cases.row(number) is some(stored) {
    succeeds and case_list.sums_up(result.row, db, stored)
  }

  // What it says beside each batch is true, and adds up to that count.
  claim if db.is_valid() and db.cases.row(number) is some(stored) {
    succeeds
      and trail.is_true_of(result.trail, db, stored, db.batches_on(stored.problem.machine_id))
  }

  // It lists just the voided recurrences, each with who voided it, when and why.
  claim if db.cases.row(number) is some(stored) {
    succeeds and voided.is_true_of(result.voided, db, stored)
  }

  // It lists just the batches that a change to the fix's day has left out.
  claim if db.cases.row(number) is some(stored) {
    succeeds and left_out.is_true_of(result.left_out, db, stored)
  }

  // Whatever has been done to it since, a batch that had the symptom after the fix is on the
  // screen.
  claim if db.is_valid() and db.cases.row(number)?.fix() is some(fix) {
    succeeds and every id: Int {
      if db.batches.row(id) is some(made)
          and made.machine_id == fix.problem.machine_id
          and made.made_on > fix.made_on
          and made.shows(fix.problem.symptom_id) {
        result.trail.any(it => it.batch.id == id and it.verdict is :recurrence)
          or result.voided.any(it => it.id == id)
      }
    }
  }

  // So is one that had it after any day that the fix was ever given, unless the case is canceled.
  claim if db.is_valid() and db.cases.row(number) is some(stored) and stored.stage != :canceled {
    succeeds and every id: Int {
      if db.batches.row(id) is some(made)
          and made.machine_id == stored.problem.machine_id
          and made.shows(stored.problem.symptom_id)
          and any day: Date { db.has_dated_fix(number, day) and day < made.made_on } {
        result.trail.any(it => it.batch.id == id and it.verdict is :recurrence)
          or result.voided.any(it => it.id == id)
          or (result.left_out is some(listed) and listed.batches.any(it => it.id == id))
      }
    }
  }

  // It says how often the symptom was seen before the fix, and how often since.
  claim if db.cases.row(number) is some(stored) {
    succeeds and case_guide.is_true_guide(result.guide, stored, db, zone.to_local(now).date)
  }

  claim if db.cases.row(number)?.fix() is some(fix) {
    logged = db.batches_on(fix.problem.machine_id)
    succeeds
      and result.since_fix is some(rate)
      and rate.seen == logged.count(it => evidence.is_recurrence(fix, it))
      and rate.batches == logged.count(it => evidence.is_after_fix(fix, it))
  }

  // It lists just the recurrences that are still to be assessed.
  claim if db.cases.row(number) is some(stored) {
    waiting = db.batches_on(stored.problem.machine_id).filter(it => stored.has_to_assess(it))
    succeeds and result.to_assess.map(it => it.id) == waiting.map(it => it.id)
  }

  // While it's open and has no plan, it lists just the closed cases about its symptom.
  claim if db.cases.row(number) is some(stored) {
    succeeds and closed_plans.is_true_of(result.closed_plans, db, stored)
  }

  // The plan that it shows belongs to the revision that it will send back with a decision.
  claim if succeeds {
    result.review.number == number
      and reviews.is_current(result.review, db)
      and result.plan == db.cases.row(number)?.plan()
  }

  saved = case_store.find(db, number)
  batches = db.batches_on(saved.problem.machine_id)
  row = case_list.row_of(db, saved, batches)
  events = db.history.all().under(number).values()
  CaseFile {
    row,
    review: reviews.review(db, saved),
    follows: db.cases_about(saved.problem).last_where(other => other < number),
    description: saved.description,
    plan: saved.plan(),
    closed_plans: closed_plans.offered_to(db, saved),
    is_author: access.is_author(user.id, saved),
    approved: saved.approval().map(it => byline(db, it.signed)),
    approved_for: saved.approval()?.target,
    assessments: (saved.approval()?.assessments else []).map(it => AssessmentLine {
      batch_ids: it.batch_ids,
      target: it.target,
      byline: byline(db, it.signed),
    }),
    to_assess: saved.to_assess(batches).map(it => batch_log.row_of(db, it)),
    objection: if saved.stage is :sent_back(_, reason) { reason } else { none },
    guide: case_guide.guide_to(saved, batches, zone.to_local(now).date),
    since_fix: saved.fix().map(fix => guide.rate_since(fix, batches)),
    lead_up: trail.lead_up(db, saved, batches),
    trail: trail.of(db, saved, batches, row.progress.count),
    voided: voided.of(db, saved),
    left_out: left_out.of(db, saved),
    history: events.map(it => line_of(db, it)),
  }
}

fn line_of(db: State, event: Event) -> HistoryLine {
  ids: List<Int> = if event.step is :assessed(batch_ids, _, _) { batch_ids } else { [] }
  batches =
    ids.map(id => batch_log.row_of(db, db.batches.get(id) else panic("no batch is removed")))
  HistoryLine { step: event.step, byline: byline(db, event.signed), batches }
}
