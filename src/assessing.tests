import tasks
import test_tabs { css }
import server/scenarios { TestClient }
import ./account { signed_in }
import ./case { Plan }
import ./corrections
import ./factory { Factory, capping, february, logging, plan_with, recurred_case, refusal }
import ./guide { Guide, Rate }
import ./main { play }
import ./people { invited }
import ./plans

const nothing_to_assess = "There's no recurrence to assess."

// The batches and the number of each assessment in the history.
fn assessed(site: Factory) -> List<(List<Text>, Int)> {
  site.file().history.filter_map(line => match line.step {
    :assessed(_, _, target) => some((line.batches.map(it => it.number), Int(target)))
    else => none
  })
}

test "a plan is kept once for a recurrence, and never for fewer batches" with scenarios {
  play(() => {
    site = recurred_case()
    expect refusal(site.mia, site.keeping(1)) == "The number can't be lowered from 2."
    site.mia.send(site.keeping(4))
    expect refusal(site.mia, site.keeping(5)) == nothing_to_assess

    site.log("WORSE", february(15), [capping])
    expect refusal(site.mia, site.keeping(3)) == "The number can't be lowered from 4."
    site.mia.send(site.keeping(500))
    expect assessed(site) == [(["BAD"], 4), (["WORSE"], 500)]
    expect site.file().row.progress.target == 500
  })
}

test "only a manager or an admin who didn't work on a plan keeps it" with scenarios {
  play(() => {
    (site, (max, max_id), admin) = (recurred_case(), invited("max", :manager), signed_in("admin"))
    _ = max.send(site.writing(plan_with("New dies", february(10))))
    expect refusal(site.mia, site.keeping()) == "The plan hasn't been approved."
    site.approve(plan_with("New punches", february(10)), 2)

    own_plan = "You worked on this plan, so another quality manager has to keep it."
    expect refusal(max, site.keeping()) == own_plan
    admin.send(Server.people.set_role(max_id, :admin))
    expect refusal(max, site.keeping()) == own_plan
    expect refusal(site.ian, site.keeping()) == "Only a quality manager can do that."
    expect refusal(site.olga, site.keeping()) == "Only a quality manager can do that."

    site.mia.send(site.keeping())
    max.send(site.closing())
    expect site.status() == :closed
  })
}

test "an assessment is refused from a screen that missed a recurrence" with scenarios {
  play(() => {
    site = recurred_case()
    from_old_screen = site.keeping()
    site.olga.send(Server.corrections.add_symptom(1, capping))
    expect refusal(site.mia, from_old_screen).starts_with("The symptom has come back since")
    site.mia.send(site.keeping())
    expect assessed(site) == [(["A", "BAD"], 2)]
  })
}

test "of two managers who assess at once, one goes through and the other is told" with scenarios {
  play(() => {
    site = recurred_case()
    managers = [copy site.mia, invited("max", :manager).0]
    keepings = [site.keeping(3), site.keeping(4)]
    simulate(only: [], () => {
      answers = tasks.map_index(2, i => refusal(managers[i], keepings[i]))
      winner = answers.find("") else panic("both were refused")
      expect answers[1 - winner].contains("changed since you saw it")
      expect assessed(site) == [(["BAD"], 3 + winner)]
      expect site.file().row.progress.target == 3 + winner
    })
  })
}

test "a voided recurrence, or one after a closing, can't be assessed" with scenarios {
  play(() => {
    site = recurred_case()
    site.mia.send(site.voiding(2))
    expect refusal(site.mia, site.keeping()) == nothing_to_assess
    site.mia.send(site.closing())
    site.log("WORSE", february(20), [capping])
    expect site.status() == :came_back
    expect refusal(site.mia, site.keeping()) == "CA-001 is no longer open."
  })
}

test "a raised number outlasts a voiding, and holds once the case is closed" with scenarios {
  play(() => {
    site = recurred_case()
    site.mia.send(site.keeping(4))
    expect site.standing() == (:proving, 2, 4)
    site.mia.send(site.voiding(2))
    expect site.standing() == (:proving, 3, 4)
    expect refusal(site.mia, site.closing()) == "The proof isn't in yet. The count is 3 of 4."
    site.log("E", february(15))
    site.mia.send(site.closing())
    expect site.standing() == (:closed, 4, 4)
    expect site.file().history.last()?.step == some(:closed(4))
    site.mia.send(site.voiding(5))
    expect site.standing() == (:proof_voided, 3, 4)
  })
}

fn waiting_for(person: TestClient) -> List<Text> { person.open_tab("/").texts(css("#mine .badge")) }

test "a case that needs assessment is counted, and waits for those who may keep its plan"
    with scenarios, test_tabs {
  play(() => {
    (site, (max, _)) = (recurred_case(), invited("max", :manager))
    expect site.standing() == (:needs_assessment, 2, 2)
    expect refusal(site.mia, site.closing()) == "A recurrence has to be assessed first."
    expect site.olga.open_tab("/").texts(css(".stats dd")) == ["1", "0", "1", "0", "0"]
    expect waiting_for(site.mia) == ["Needs assessment"]
      and waiting_for(max) == ["Needs assessment"]
    expect waiting_for(site.ian).is_empty() and waiting_for(site.olga).is_empty()

    _ = max.send(site.writing(plan_with("New dies", february(10))))
    site.mia.send(Server.plans.approve(site.seen(), 2))
    expect waiting_for(site.mia) == ["Needs assessment"] and waiting_for(max).is_empty()
    max.send(Server.plans.send_back(site.seen(), "It has failed"))
    expect site.status() == :sent_back
  })
}

test "a recurrence that's found after an assessment needs another, whatever its day"
    with scenarios {
  play(() => {
    site = recurred_case()
    site.mia.send(site.keeping())
    expect site.standing() == (:ready, 2, 2)
    site.olga.send(Server.corrections.add_symptom(1, capping))
    expect site.standing() == (:needs_assessment, 2, 2)
    site.mia.send(site.keeping())
    expect assessed(site) == [(["BAD"], 2), (["A"], 2)] and site.status() == :ready
  })
}

test "assessments and a raised number lapse with the approval" with scenarios {
  is_sent_back = each(false, true)
  play(() => {
    (site, plan) = (recurred_case(), plan_with("New punches", february(10)))
    invited("max", :manager).0.send(site.keeping(4))
    if is_sent_back {
      site.mia.send(Server.plans.send_back(site.seen(), "Think again"))
    }

    site.approve(if is_sent_back { plan } else { Plan { ..plan, cause: "Wear" } }, 2)
    expect site.standing() == (:needs_assessment, 2, 2) and assessed(site) == [(["BAD"], 4)]

    site.mia.send(site.voiding(2))
    expect site.standing() == (:ready, 3, 2)
    site.log("BAD", february(12), [capping])
    expect site.status() == :needs_assessment

    _ = site.ian.send(site.writing(plan_with("New dies", february(12))))
    expect site.file().guide == Guide { before: Rate { seen: 1, batches: 2 }, suggested: 6 }
    site.mia.send(Server.plans.approve(site.seen(), 6))
    expect site.standing() == (:proving, 2, 6)
  })
}

test "an assessment that races a recurrence never covers it" with scenarios {
  play(() => {
    site = recurred_case()
    (keeping, recurring) = (site.keeping(), logging("WORSE", february(11), [capping]))
    simulate(only: [], () => {
      answers = tasks.map_index(2, i => if i == 0 {
        refusal(site.mia, keeping)
      } else {
        refusal(site.olga, recurring)
      })

      expect answers[1] == "" and site.status() == :needs_assessment
      expect assessed(site) == if answers[0] == "" { [(["BAD"], 2)] } else { [] }
    })
  })
}
