// How often a symptom has been seen, and how many trouble-free batches that suggests as proof.
import time { Date }
import ./batch { Batch }
import ./evidence { Fix, Problem }

const most_batches = 50

// The symptom was in `seen` of so many batches.
pub data Rate { seen: Int, batches: Int }

// `suggested` is none if the log gives no guide.
pub data Guide { before: Rate, suggested: Int? }

// `last_day` is the day of the fix, or today if it has none.
pub fn of(problem: Problem, last_day: Date, batches: [Batch]) -> Guide {
  claim is_true_of(result, problem, last_day, batches)

  sample = latest(problem, last_day, batches)
  before = Rate { seen: sample.count(it => it.shows(problem.symptom_id)), batches: sample.size }
  Guide { before, suggested: suggestion(before) }
}

pub fn rate_since(fix: Fix, batches: [Batch]) -> Rate {
  claim result.seen == batches.count(it => evidence.is_recurrence(fix, it))
  claim result.batches == batches.count(it => evidence.is_after_fix(fix, it))

  Rate {
    seen: batches.count(it => evidence.follows(fix, it) and it.shows(fix.problem.symptom_id)),
    batches: batches.count(it => evidence.follows(fix, it)),
  }
}

// If the symptom strikes at random, a useless fix passes this many under one time in twenty.
pub fn suggestion(before: Rate) -> Int? {
  if before.seen > 0 { (3 * before.batches).ceil_div(before.seen) } else { none }
}

fn latest(problem: Problem, last_day: Date, batches: [Batch]) -> List<Batch> {
  claim are_the_last_50(result, problem, last_day, batches)

  var earlier = batches.filter(
    it => it.voiding is none and it.machine_id == problem.machine_id and it.made_on <= last_day
  )
  earlier.sort_by(it => (it.made_on.day_number(), it.id))
  earlier[max(0, earlier.size - most_batches)..]
}

// ## What people have to be shown

pub spec fn is_true_of(shown: Guide, problem: Problem, last_day: Date, batches: [Batch]) -> Bool {
  sample = latest(problem, last_day, batches)
  fix = Fix { problem, made_on: last_day }
  are_the_last_50(sample, problem, last_day, batches)
    and shown.before.batches == sample.size
    and shown.before.seen == sample.count(it => evidence.has_symptom(fix, it))
    and if shown.suggested is some(number) {
      (number - 1) * shown.before.seen < 3 * sample.size <= number * shown.before.seen
    } else {
      shown.before.seen == 0
    }
}

spec fn are_the_last_50(
  sample: [Batch],
  problem: Problem,
  last_day: Date,
  batches: [Batch],
) -> Bool {
  are_logged = every made in sample { batches.has(made) and is_up_to(last_day, problem, made) }
  are_latest = every other in batches {
    if is_up_to(last_day, problem, other) and not sample.has(other) {
      every made in sample { not is_later(other, made) }
    }
  }

  sample.size == min(50, batches.count(made => is_up_to(last_day, problem, made)))
    and are_logged
    and are_latest
    and if batches.all_distinct(made => made.id) { sample.all_distinct(made => made.id) }
}

spec fn is_up_to(last_day: Date, problem: Problem, made: Batch) -> Bool {
  problem.machine_id == made.machine_id and last_day >= made.made_on and made.voiding is none
}

spec fn is_later(made: Batch, other: Batch) -> Bool {
  made.made_on > other.made_on or (made.made_on == other.made_on and made.id > other.id)
}
