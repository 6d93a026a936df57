import tasks
import server/scenarios
import ./account { signed_in }
import ./corrections
import ./factory { Factory, capping, february, plan_with, recurred_case, refusal }
import ./main { play }
import ./people { invited }

const nothing_to_assess = "There's no recurrence to assess."

// The batches and the number of each assessment in the history.
fn assessed(site: Factory) -> List<(List<Text>, Int)> {
  site.file().history.filter_map(line => match line.step {
    :assessed(_, _, target) => some((line.batches.map(it => it.number), Int(target)))
    else => none
  })
}

test "a plan is kept once for a recurrence, and never for fewer batches" with scenarios {
  play(() => {
    site = recurred_case()
    expect refusal(site.mia, site.keeping(1)) == "The number can't be lowered from 2."
    site.mia.send(site.keeping(4))
    expect refusal(site.mia, site.keeping(5)) == nothing_to_assess

    site.log("WORSE", february(15), [capping])
    expect refusal(site.mia, site.keeping(3)) == "The number can't be lowered from 4."
    site.mia.send(site.keeping(500))
    expect assessed(site) == [(["BAD"], 4), (["WORSE"], 500)]
    expect site.file().row.progress.target == 500
  })
}

test "only a manager or an admin who didn't work on a plan keeps it" with scenarios {
  play(() => {
    (site, (max, max_id), admin) = (recurred_case(), invited("max", :manager), signed_in("admin"))
    _ = max.send(site.writing(plan_with("New dies", february(10))))
    expect refusal(site.mia, site.keeping()) == "The plan hasn't been approved."
    site.approve(plan_with("New punches", february(10)), 2)

    own_plan = "You worked on this plan, so another quality manager has to keep it."
    expect refusal(max, site.keeping()) == own_plan
    admin.send(Server.people.set_role(max_id, :admin))
    expect refusal(max, site.keeping()) == own_plan
    expect refusal(site.ian, site.keeping()) == "Only a quality manager can do that."
    expect refusal(site.olga, site.keeping()) == "Only a quality manager can do that."

    site.mia.send(site.keeping())
    max.send(site.closing())
    expect site.status() == :closed
  })
}

test "an assessment is refused from a screen that missed a recurrence" with scenarios {
  play(() => {
    site = recurred_case()
    from_old_screen = site.keeping()
    site.olga.send(Server.corrections.add_symptom(1, capping))
    expect refusal(site.mia, from_old_screen).starts_with("The symptom has come back since")
    site.mia.send(site.keeping())
    expect assessed(site) == [(["A", "BAD"], 2)]
  })
}

test "of two managers who assess at once, one goes through and the other is told" with scenarios {
  play(() => {
    site = recurred_case()
    managers = [copy site.mia, invited("max", :manager).0]
    keepings = [site.keeping(3), site.keeping(4)]
    simulate(only: [], () => {
      answers = tasks.map_index(2, i => refusal(managers[i], keepings[i]))
      winner = answers.find("") else panic("both were refused")
      expect answers[1 - winner].contains("changed since you saw it")
      expect assessed(site) == [(["BAD"], 3 + winner)]
      expect site.file().row.progress.target == 3 + winner
    })
  })
}

test "a voided recurrence, or one after a closing, can't be assessed" with scenarios {
  play(() => {
    site = recurred_case()
    site.mia.send(site.voiding(2))
    expect refusal(site.mia, site.keeping()) == nothing_to_assess
    site.mia.send(site.closing())
    site.log("WORSE", february(20), [capping])
    expect site.status() == :came_back
    expect refusal(site.mia, site.keeping()) == "CA-001 is no longer open."
  })
}

test "a raised number outlasts a voiding, and holds once the case is closed" with scenarios {
  play(() => {
    site = recurred_case()
    site.mia.send(site.keeping(4))
    expect site.standing() == (:proving, 2, 4)
    site.mia.send(site.voiding(2))
    expect site.standing() == (:proving, 3, 4)
    expect refusal(site.mia, site.closing()) == "The proof isn't in yet. The count is 3 of 4."
    site.log("E", february(15))
    site.mia.send(site.closing())
    expect site.standing() == (:closed, 4, 4)
    expect site.file().history.last()?.step == some(:closed(4))
    site.mia.send(site.voiding(5))
    expect site.standing() == (:proof_voided, 3, 4)
  })
}
