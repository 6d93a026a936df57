// What the server saves. Rows are held in memory, and each change is synced to a log on disk before
// the reply is sent. rules.stet says how they may change.
part invariants
part rules

import time { Date }
import server/members
import server/saved_state
import server/store
import ./batch { Batch }
import ./case { Basis, Case, Closure, Event, Plan, Step }
import ./entry { Entry }
import ./evidence { Fix }
import ./guide
import ./roles { Role }
import ./signature { Signature, sign }
import ./spelling

pub type UserName = Text
  where not it.is_blank() and it.char_count() <= 100, "Enter a name of up to 100 characters."

// Everyone who is signed in may see all of these rows. Numbered rows are never removed, so the next
// number is one more than their table's size.
pub type State {
  // by user id
  pub names: store.Table<Text, UserName, store.InMemory, NameIndexes> = store.Table(),

  // Who last sent each unused invitation, by the invitee's id. Those from before this table was
  // added have no row.
  pub senders: store.Table<Text, Text> = store.Table(),
  pub entries: store.Table<Int, Entry, store.InMemory, EntryIndexes> = store.Table(),
  pub batches: store.Table<Int, Batch, store.InMemory, BatchIndexes> = store.Table(),
  pub cases: store.Table<Int, Case, store.InMemory, CaseIndexes> = store.Table(),
  pub history: store.Table<(Int, Int), Event> = store.Table(),  // by case, and then in order
}

pub State is store.Tables

// Names and batch numbers are kept unique by rules, and not by their indexes, so that the server
// still starts on rows that were saved under a looser idea of what's the same.
pub data NameIndexes { name: store.Index<Text> }

pub NameIndexes is store.Indexes<Text, UserName> {
  fn add_keys(edit self, _id: Text, row: UserName) { @name.add(spelling.key(row)) }
}

pub data EntryIndexes { name: store.Index<(Int, Text)> }

pub EntryIndexes is store.Indexes<Int, Entry> {
  fn add_keys(edit self, _id: Int, row: Entry) { @name.add(entry.name_key(row.kind, row.name)) }
}

// A voided batch is only in `voided`, under its machine.
pub data BatchIndexes {
  number: store.Index<(Int, Text)>,
  machine: store.Index<Int>,
  voided: store.Index<Int>,
}

pub BatchIndexes is store.Indexes<Int, Batch> {
  fn add_keys(edit self, _id: Int, row: Batch) {
    if row.voiding is not none { return @voided.add(row.machine_id) }
    @number.add(batch.number_key(row.machine_id, row.number))
    @machine.add(row.machine_id)
  }
}

// A machine's batches, in the order that they were logged, without the voided ones.
pub fn State.batches_on(self, machine_id: Int) -> List<Batch> {
  claim @has_just(result, machine_id)

  ids = @batches.all_with_key(it => it.machine, machine_id).keys()
  ids.map(id => @batches.get(id) else panic("an index only has saved rows"))
}

// The batches of these cases' machines, by machine. Many cases may share one, which is read once.
pub fn State.batches_for(self, cases: [Case]) -> Map<Int, List<Batch>> {
  claim every saved in cases {
    result.get(saved.problem.machine_id) == @batches_on(saved.problem.machine_id)
  }

  var by_machine = Map<Int, List<Batch>>()
  for saved in cases {
    invariant every id, fetched in by_machine { fetched == @batches_on(id) }

    machine_id = saved.problem.machine_id
    if not by_machine.has(machine_id) { by_machine[machine_id] = @batches_on(machine_id) }
  }

  by_machine
}

// Whether these are all of the machine's batches that aren't voided, with none listed twice.
pub spec fn State.has_just(self, listed: [Batch], machine_id: Int) -> Bool {
  has_all = every id: Int {
    if @batches.row(id) is some(made) and made.machine_id == machine_id and made.voiding is none {
      listed.has(made)
    }
  }

  has_no_others = every made in listed {
    made.machine_id == machine_id
      and made.voiding is none
      and any id: Int { @batches.row(id) == made }
  }

  has_all and has_no_others and if @has_numbered_batches() { listed.all_distinct(made => made.id) }
}

// The batches that `batches_on` leaves out.
pub fn State.voided_on(self, machine_id: Int) -> List<Batch> {
  claim every id: Int {
    if @batches.row(id) is some(made)
        and made.machine_id == machine_id
        and made.voiding is not none {
      result.has(made)
    }
  }

  claim every made in result {
    made.machine_id == machine_id
      and made.voiding is not none
      and any id: Int { @batches.row(id) == made }
  }

  claim if @has_numbered_batches() { result.all_distinct(made => made.id) }

  ids = @batches.all_with_key(it => it.voided, machine_id).keys()
  ids.map(id => @batches.get(id) else panic("an index only has saved rows"))
}

// A key that's a pair is the machine and the symptom.
pub data CaseIndexes {
  open: store.Index<(Int, Int)>,
  closed: store.Index<(Int, Int)>,
  closed_symptom: store.Index<Int>,
  not_canceled: store.Index<(Int, Int)>,
}

pub CaseIndexes is store.Indexes<Int, Case> {
  fn add_keys(edit self, _number: Int, row: Case) {
    problem = (row.problem.machine_id, row.problem.symptom_id)
    if row.is_open() { @open.add_unique(problem) }
    if row.stage is :closed(_, _, _) {
      @closed.add(problem)
      @closed_symptom.add(row.problem.symptom_id)
    }

    if row.stage is not :canceled { @not_canceled.add(problem) }
  }
}

// The numbers of a problem's cases, oldest first, without the canceled ones.
pub fn State.cases_about(self, problem: evidence.Problem) -> List<Int> {
  claim every number in result {
    @cases.row(number) is some(found) and found.problem == problem and found.stage != :canceled
  }

  @cases.all_with_key(it => it.not_canceled, (problem.machine_id, problem.symptom_id)).keys()
}

// Whether a case's history has ever given this day for its fix, whether approved or not.
pub spec fn State.has_dated_fix(self, number: Int, day: Date) -> Bool {
  any at: Int {
    match @history.row((number, at))?.step {
      some(:proposed(plan) | :taken_from(_, plan)) => plan.fixed_on == day
      some(:fixed(recorded)) => recorded == day
      else => false
    }
  }
}

pub const database = saved_state.Database<State>.new()

// Users sign in with an email address that they've shown is theirs. Their session is in a cookie.
pub const store_options: saved_state.Options = saved_state.Options {
  members: members.Options {
    token_transport: :cookie,
    names: :confirmed_emails,
    top_role: Role.admin.rank(),  // so that an admin who leaves can be removed by another
  },
}
