// What's true of all the saved rows, whichever release saved them. The server tests this when it
// starts on another release's rows, and `stet prove` shows that every change keeps it.
part of state

pub spec fn State.is_valid(self) -> Bool {
  @has_numbered_batches() and @has_numbered_cases() and @has_sound_closures()
}

// Whether the rows are valid, and this case is one of them.
pub spec fn State.holds(self, saved: Case) -> Bool {
  @is_valid() and @cases.row(saved.number) == saved
}

pub spec fn State.has_numbered_batches(self) -> Bool {
  every id: Int {
    if @batches.row(id) is some(made) { made.id == id }
  }
}

pub spec fn State.has_numbered_cases(self) -> Bool {
  every number: Int {
    if @cases.row(number) is some(saved) { saved.number == number }
  }
}

pub spec fn State.has_sound_closures(self) -> Bool {
  every number: Int {
    if @cases.row(number) is some(saved) and saved.stage is :closed(plan, approval, closure) {
      closure.proof_ids.size >= approval.needed()
        and closure.proof_ids.all_distinct(id => id)
        and plan.fixed_on is some(day)
        and @bears_out(closure, Fix { problem: saved.problem, made_on: day })
    }
  }
}

// A closing record names only batches that are in the log. Its recurrences have the symptom, so it
// can't excuse one that's still to be found. Its proof was made after them, and after the fix.
pub spec fn State.bears_out(self, closure: Closure, fix: Fix) -> Bool {
  (every bad_id in closure.recurrence_ids {
    @batches.row(bad_id) is some(bad) and evidence.has_symptom(fix, bad)
  })
    and every id in closure.proof_ids {
      @batches.row(id) is some(made)
        and made.machine_id == fix.problem.machine_id
        and made.made_on > fix.made_on
        and every bad_id in closure.recurrence_ids {
          @batches.row(bad_id) is some(bad) and bad.made_on < made.made_on
        }
    }
}

pub proof fn new_state_is_valid() { claim State {}.is_valid() }

fn State.has_valid_rows(self) -> Bool {
  claim if result { @is_valid() }

  @batches.all().to_list().all(((id, made)) => made.id == id)
    and @cases.all()
      .to_list()
      .all(((number, saved)) => saved.number == number and @has_sound_closure(saved))
}

fn State.has_sound_closure(self, saved: Case) -> Bool {
  :closed(plan, approval, closure) = saved.stage else return true
  fixed_on = plan.fixed_on else return false
  closure.proof_ids.size >= approval.needed()
    and has_no_repeats(closure.proof_ids)
    and closure.recurrence_ids.all(
      id => @batches.get(id) is some(bad) and bad.shows(saved.problem.symptom_id)
    )
    and closure.proof_ids.all(id => {
      @batches.get(id) is some(made)
        and made.machine_id == saved.problem.machine_id
        and made.made_on > fixed_on
        and closure.recurrence_ids.all(
          bad_id => @batches.get(bad_id) is some(bad) and bad.made_on < made.made_on
        )
    })
}

fn has_no_repeats(ids: [Int]) -> Bool {
  claim if result { ids.all_distinct(id => id) }

  var seen = Set<Int>()
  for id in ids {
    if seen.has(id) { return false }
    seen.add(id)
  }

  true
}
