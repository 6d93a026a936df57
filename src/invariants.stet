// What's true of all the saved rows, whichever release saved them. The server tests this when it
// starts on another release's rows, and `stet prove` shows that every change keeps it.
part of state

pub spec fn State.is_valid(self) -> Bool { @has_numbered_batches() and @has_numbered_cases() }

pub spec fn State.has_numbered_batches(self) -> Bool {
  every id: Int {
    if @batches.row(id) is some(made) { made.id == id }
  }
}

pub spec fn State.has_numbered_cases(self) -> Bool {
  every number: Int {
    if @cases.row(number) is some(saved) { saved.number == number }
  }
}

pub proof fn new_state_is_valid() { claim State {}.is_valid() }

fn State.has_valid_rows(self) -> Bool {
  claim if result { @is_valid() }

  @batches.all().to_list().all(((id, made)) => made.id == id)
    and @cases.all().to_list().all(((number, saved)) => saved.number == number)
}
