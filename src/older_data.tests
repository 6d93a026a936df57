// Cases that an older release saved, before there were guides and assessments.
import test_tabs { css }
import server/rules
import server/saved_state
import server/scenarios
import server/store
import ./batch { Batch, made, signed_by }
import ./case { Closure, Plan, Target }
import ./entry { Entry }
import ./evidence { Problem }
import ./factory { Factory, capping, february, opening, plan_with, press, refusal }
import ./main { play_in_zone }
import ./people { invited }
import ./plans
import ./prose { Prose }
import ./signature { Signature }

// These are as that release had them, less the stages and the steps that aren't used here.
data OldApproval { target: Target, signed: Signature }
type OldStage = approved(Plan, OldApproval) | closed(Plan, OldApproval, Closure)
type OldStep = approved(Target)
data OldEvent { step: OldStep, signed: Signature }

data OldCase {
  number: Int,
  problem: Problem,
  description: Prose,
  opened: Signature,
  stage: OldStage,
}

type OldState {
  names: store.Table<Text, Text> = store.Table(),
  entries: store.Table<Int, Entry> = store.Table(),
  batches: store.Table<Int, Batch> = store.Table(),
  cases: store.Table<Int, OldCase> = store.Table(),
  history: store.Table<(Int, Int), OldEvent> = store.Table(),
}

OldState is store.Tables

OldState is saved_state.Stored {
  fn rules(_before: OldState, _after: OldState, edit _tx: saved_state.Tx) {}
}

// Mia approved the case for 2, and it has had A, BAD, C and D.
fn save_old_case(is_closed: Bool) {
  (plan, signed) = (plan_with("New punches", february(10)), signed_by("mia"))
  approval = OldApproval { target: 2, signed }
  closure = Closure { proof_ids: [3, 4], recurrence_ids: [2], signed }
  database = saved_state.Database<OldState>.new()
  with saved_state.Store = database.open_in("data") {
    database.change(rules.no_caller(), (edit db, edit _tx) => {
      db.names.put("mia", "Mia")
      db.entries.put(press, Entry { kind: :machine, name: "Press" })
      db.entries.put(capping, Entry { kind: :symptom, name: "Capping" })
      for row in [made(1, 11), made(2, 12, [capping]), made(3, 13), made(4, 14)] {
        db.batches.put(row.id, row)
      }

      db.history.put((1, 0), OldEvent { step: :approved(2), signed })
      db.cases.put(1, OldCase {
        number: 1,
        problem: Problem { machine_id: press, symptom_id: capping },
        description: "Tops split off",
        opened: signed_by("ian"),
        stage: if is_closed { :closed(plan, approval, closure) } else { :approved(plan, approval) },
      })
    })

    database.close()
  }
}

fn play_upgraded(is_closed: Bool, scene: fn(Factory)) {
  play_in_zone("UTC0", autostart: false, () => {
    save_old_case(is_closed)
    scenarios.start([])
    (olga, ian) = (invited("olga").0, invited("ian", :investigator).0)
    scene(Factory { olga, ian, mia: invited("max", :manager).0 })
  })
}

test "a case that was closed with a recurrence stays closed" with scenarios {
  play_upgraded(is_closed: true, site => {
    expect site.standing() == (:closed, 2, 2) and site.file().to_assess.is_empty()
    site.log("WORSE", february(20), [capping])
    expect site.status() == :came_back and site.file().to_assess.is_empty()
    expect refusal(site.mia, site.keeping()) == "CA-001 is no longer open."
  })
}

test "a case that was closed by that release is listed, and its plan can be used" with scenarios {
  play_upgraded(is_closed: true, site => {
    number = site.ian.send(opening())
    expect site.file(number).closed_plans.map(it => it.number) == [1]
    site.ian.send(Server.plans.reuse(number, 1))
    expect site.file(number).plan == plan_with("New punches")
  })
}

test "a case that was open needs assessment, and its approval stands" with scenarios, test_tabs {
  play_upgraded(is_closed: false, site => {
    expect site.standing() == (:needs_assessment, 2, 2) and site.file().approved?.name == "Mia"
    expect site.olga.open_tab("/cases/1").texts(css(".history strong, .history p"))
      == ["Plan approved", "Proof: 2 trouble-free batches"]
    site.mia.send(site.keeping())
    site.mia.send(site.closing())
    expect site.status() == :closed
  })
}
