// The batches that were made since a case's fix, and what each one means for the case.
import fields
import ./batch { Batch }
import ./batch_log { BatchRow }
import ./case { Case }
import ./evidence
import ./state { State }

pub type Verdict =
  | counts
  | recurrence
  | discounted  // It was clean, but a recurrence on that day or a later one reset the count.

pub data Mark { batch: BatchRow, verdict: Verdict }

pub Mark is fields.Fields

// Gives them in the order that they were made. Once a case is closed, only recurrences are added.
pub fn of(db: State, saved: Case, batches: [Batch]) -> List<Mark> {
  fix = saved.fix() else return []
  closure = saved.closure()
  proof_ids = Set.of(closure?.proof_ids else evidence.clean_run(fix, batches).map(it => it.id))
  var marks = List<Mark>()
  for made in batches {
    if not evidence.follows(fix, made) { continue }
    verdict = judge(made.shows(fix.problem.symptom_id), proof_ids.has(made.id))
    if verdict is :discounted and closure is some(end) and made.logged.at > end.signed.at {
      continue
    }

    marks.push(Mark { batch: batch_log.row_of(db, made), verdict })
  }

  marks.sorted_by(mark => (mark.batch.made_on.day_number(), mark.batch.id))
}

table judge(has_symptom: Bool, is_proof: Bool) -> Verdict {
  true  | _     => :recurrence
  false | true  => :counts
  false | false => :discounted
}
