// A small factory for the scenes to work in. A scene starts on 1 March 2027.
import calls { CallError, Edit, ExportCall, Seen }
import tasks
import test_tabs { BrowserTab }
import time { Date }
import server/scenarios { TestClient }
import ./assessing
import ./batches { BatchNumber, NewBatch }
import ./case { Plan, Target }
import ./case_file { CaseFile }
import ./cases
import ./closing
import ./corrections
import ./lists
import ./people { invited }
import ./plans
import ./progress { Status }
import ./prose { Prose }
import ./reviews { Review }

pub const press = 1
pub const coater = 2
pub const capping = 3
pub const specks = 4

// Each person's initial is their role's: an operator, an investigator and a manager.
pub data Factory { olga: TestClient, ian: TestClient, mia: TestClient }

pub fn open_factory() -> Factory {
  mia = invited("mia", :manager).0
  for name in ["Press", "Coater"] { _ = mia.send(Server.lists.add(:machine, name)) }
  for name in ["Capping", "Specks"] { _ = mia.send(Server.lists.add(:symptom, name)) }
  Factory { olga: invited("olga").0, ian: invited("ian", :investigator).0, mia }
}

pub fn february(day: Int) -> Date { Date.of(2027, 2, day) else panic("no such day") }
pub fn march(day: Int) -> Date { Date.of(2027, 3, day) else panic("no such day") }

pub fn logging(
  number: Str,
  made_on: Date,
  symptoms: [Int] = [],
  machine_id: Int = press,
) -> ExportCall<Int> {
  Server.batches.log(NewBatch {
    number,
    machine_id,
    made_on,
    symptom_ids: Set.of(symptoms),
    note: "",
  })
}

pub fn Factory.log(
  self,
  number: Str,
  made_on: Date,
  symptoms: [Int] = [],
  machine_id: Int = press,
) {
  _ = @olga.send(logging(number, made_on, symptoms, machine_id))
}

// Fills in the batch form without sending it. The day stays as it is, unless one is given.
pub fn fill_batch(
  tab: BrowserTab,
  number: Str,
  machine: Str = "Press",
  day: Date? = none,
  symptom: Str? = none,
) {
  tab.type("Batch number", number)
  tab.type("Made on machine", machine)
  if day is some(typed) { tab.type("Date made", "{typed}") }
  if symptom is some(name) { tab.click(name) }
}

// The call that a screen which is opened now would make.
pub fn Factory.voiding(self, batch_id: Int, reason: Str = "Logged by mistake") -> ExportCall<()> {
  seen = Seen.of(@olga.send(Server.corrections.record(batch_id)).row)
  Server.corrections.void(seen, reason)
}

pub fn opening(machine_id: Int = press, symptom_id: Int = capping) -> ExportCall<Int> {
  Server.cases.open(machine_id, symptom_id, "Tops split off")
}

pub fn Factory.file(self, number: Int = 1) -> CaseFile { @olga.send(Server.case_file.get(number)) }

// What a screen that's opened now would pass with a decision.
pub fn Factory.seen(self, number: Int = 1) -> Seen<Review> { Seen.of(@file(number).review) }

pub fn Factory.status(self, number: Int = 1) -> Status { @file(number).row.progress.status }

// The status of case 1, its count, and the number that it needs.
pub fn Factory.standing(self) -> (Status, Int, Int?) {
  shown = @file().row.progress
  (shown.status, shown.count, shown.target)
}

// A factory in which Ian has opened case 1, for capping on the press.
pub fn open_case() -> Factory {
  site = open_factory()
  _ = site.ian.send(opening())
  site
}

pub fn plan_with(fix: Str, fixed_on: Date? = none) -> Plan {
  Plan { cause: "Worn punches", fix, fixed_on }
}

pub fn Factory.writing(self, plan: Plan, number: Int = 1) -> ExportCall<Plan?> {
  Server.plans.write(number, Edit.of(@file(number).plan, some(plan)))
}

// Ian writes the plan, and Mia approves it.
pub fn Factory.approve(self, plan: Plan, target: Target, number: Int = 1, reason: Prose? = none) {
  _ = @ian.send(@writing(plan, number))
  @mia.send(Server.plans.approve(@seen(number), target, reason))
}

// A factory whose case 1 was fixed on the 10th, and has both of the batches that it needs: B1
// from the 12th and B2 from the 13th.
pub fn proved_case() -> Factory {
  site = open_case()
  site.approve(plan_with("New punches", february(10)), 2)
  site.log("B1", february(12))
  site.log("B2", february(13))
  site
}

// The case was approved for 2, and has had A, BAD, C and D. BAD is batch 2, and had capping.
pub fn recurred_case() -> Factory {
  site = open_case()
  site.approve(plan_with("New punches", february(10)), 2)
  site.log("A", february(11))
  site.log("BAD", february(12), [capping])
  site.log("C", february(13))
  site.log("D", february(14))
  site
}

pub fn Factory.keeping(self, target: Target = 2) -> ExportCall<()> {
  Server.assessing.keep_plan(@seen(), "Old punches refitted by mistake", target)
}

pub fn Factory.closing(self, number: Int = 1) -> ExportCall<()> {
  Server.closing.close(@seen(number), @file(number).voided.map(it => it.id))
}

// ## Refusals and races

// Returns what the server says in refusing a call, or "" if it accepts it.
pub fn refusal<T: Owned>(caller: TestClient, call: ExportCall<T>) -> Text {
  error_from(caller, call)?.message else ""
}

fn error_from<T: Owned>(caller: TestClient, call: ExportCall<T>) -> CallError? {
  _ = caller.send(call) catch e { return e }
  none
}

// Two people make their calls at once, with each given a head start in turn, and with the server's
// tasks in many orders. `check` is run after each try.
pub fn race<A: Owned, B: Owned>(
  first: TestClient,
  first_call: ExportCall<A>,
  second: TestClient,
  second_call: ExportCall<B>,
  check: fn(Outcome),
) {
  is_swapped = each(false, true)
  simulate(only: [], () => {
    errors = tasks.map_index(2, i => if (i == 0) != is_swapped {
      error_from(first, first_call)
    } else {
      error_from(second, second_call)
    })

    check(Outcome { errors: if is_swapped { errors.reversed() } else { errors } })
  })
}

// How a race ended. Its callers are numbered 0 and 1, as they were passed.
pub type Outcome { errors: List<CallError?> }

pub fn Outcome.went_through(self, caller: Int) -> Bool { @errors[caller] is none }

// This expects that just one of the calls went through.
pub fn Outcome.winner(self) -> Int {
  expect @went_through(0) != @went_through(1)
  if @went_through(0) { 0 } else { 1 }
}

// What the other caller was told.
pub fn Outcome.refusal(self) -> CallError { @errors[1 - @winner()] else panic("one was refused") }
