// The guide to a case's number of batches, which goes by the day of its fix if it has one.
import time { Date }
import ./batch { Batch }
import ./case { Case }
import ./guide { Guide }
import ./state { State }

// `batches` has to have all that were made on the case's machine.
pub fn guide_to(saved: Case, batches: [Batch], today: Date) -> Guide {
  guide.of(saved.problem, saved.plan()?.fixed_on else today, batches)
}

// Whether these are the figures of the whole log, up to the day of the fix, or else up to today.
pub spec fn is_true_guide(shown: Guide, saved: Case, db: State, today: Date) -> Bool {
  last_day = if saved.fix() is some(fix) { fix.made_on } else { today }
  guide.is_true_of(shown, saved.problem, last_day, db.batches_on(saved.problem.machine_id))
}
