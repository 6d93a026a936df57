// Saves rows as another release would, and starts the built server on them. This can't be a scene,
// since a simulated start doesn't test the rows of a store that a test declares.
import exec
import time { Date }
import server/rules
import server/saved_state
import server/store
import ../src/batch { Batch, Sighting }
import ../src/case { Approval, Case, Closure, Plan }
import ../src/evidence { Problem }
import ../src/signature { Signature }

// That release has some of the same tables, and none of the rules.
type LaxState {
  batches: store.Table<Int, Batch> = store.Table(),
  cases: store.Table<Int, Case> = store.Table(),
}

LaxState is store.Tables

LaxState is saved_state.Stored {
  fn rules(_before: LaxState, _after: LaxState, edit _tx: saved_state.Tx) {}
}

fn february(day: Int) -> Date { Date.of(2027, 2, day) else panic("no such day") }

// Saves a recurrence and then two clean batches, and a case that was approved for two and closed on
// these. Nobody assessed the recurrence, as nobody could in earlier releases.
fn save_closed_case(proof_ids: List<Int>) {
  signed = Signature { by: "mia", at: Moment.epoch() }
  closed = Case {
    number: 1,
    problem: Problem { machine_id: 1, symptom_id: 2 },
    description: "Tops split off",
    opened: signed,
    stage: :closed(
      Plan { cause: "Wear", fix: "New punches", fixed_on: february(10) },
      Approval { target: 2, signed },
      Closure { proof_ids, recurrence_ids: [3], signed },
    ),
  }

  database = saved_state.Database<LaxState>.new()
  with saved_state.Store = database.open_in("data") {
    database.change(rules.no_caller(), (edit db, edit _tx) => {
      for (id, number, day) in [(1, "A", 12), (2, "B", 13), (3, "BAD", 11)] {
        db.batches.put(id, Batch {
          id,
          number,
          machine_id: 1,
          made_on: february(day),
          sightings: if number == "BAD" { [Sighting { symptom_id: 2, signed }] } else { [] },
          note: "",
          logged: signed,
        })
      }

      db.cases.put(1, closed)
    })

    database.close()
  }
}

type Ready {}

// Returns the server's log if it refuses to start. If it starts, this stops it and returns none.
fn refusal() -> Text? {
  server = exec.any_program(Env.get("PROGRAM") else panic("PROGRAM isn't set"))
  ended = exec.run_streaming(server, timeout: 60s, output => {
    if output.contains("ready") { fail Ready {} }
  }) catch Ready(_) {
    return none
  }

  ended.error.utf8_lossy()
}

fn main() {
  save_closed_case([1, 1])
  why = refusal() else panic("it started on a closing record that lists A twice")
  if not why.contains(`its invariant "the saved rows are valid"`) {
    panic("it stopped for another reason")
  }

  save_closed_case([1, 2])
  if refusal() is not none {
    panic("it didn't start on a closing record that lists A and B")
  }
}
