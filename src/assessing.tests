import test_tabs { css, role, wait }
import server/scenarios { TestClient }
import ./account { signed_in }
import ./case { Plan }
import ./corrections
import ./factory { Factory, capping, february, logging, plan_with, recurred_case, race, refusal }
import ./guide { Guide, Rate }
import ./main { play }
import ./people { invited }
import ./plans

const nothing_to_assess = "There's no recurrence to assess."

// The batches and the number of each assessment in the history.
fn assessed(site: Factory) -> List<(List<Text>, Int)> {
  site.file().history.filter_map(line => match line.step {
    :assessed(_, _, target) => some((line.batches.map(it => it.number), Int(target)))
    else => none
  })
}

test "a plan is kept once for a recurrence, and never for fewer batches" with scenarios {
  play(() => {
    site = recurred_case()
    expect refusal(site.mia, site.keeping(1)) == "The number can't be lowered from 2."
    site.mia.send(site.keeping(4))
    expect refusal(site.mia, site.keeping(5)) == nothing_to_assess

    site.log("WORSE", february(15), [capping])
    expect refusal(site.mia, site.keeping(3)) == "The number can't be lowered from 4."
    site.mia.send(site.keeping(500))
    expect assessed(site) == [(["BAD"], 4), (["WORSE"], 500)]
    expect site.file().row.progress.target == 500
  })
}

test "only a manager or an admin who didn't work on a plan keeps it" with scenarios {
  play(() => {
    (site, (max, max_id), admin) = (recurred_case(), invited("max", :manager), signed_in("admin"))
    _ = max.send(site.writing(plan_with("New dies", february(10))))
    expect refusal(site.mia, site.keeping()) == "The plan hasn't been approved."
    site.approve(plan_with("New punches", february(10)), 2)

    own_plan = "You worked on this plan, so another quality manager has to keep it."
    expect refusal(max, site.keeping()) == own_plan
    admin.send(Server.people.set_role(max_id, :admin))
    expect refusal(max, site.keeping()) == own_plan
    expect refusal(site.ian, site.keeping()) == "Only a quality manager can do that."
    expect refusal(site.olga, site.keeping()) == "Only a quality manager can do that."

    site.mia.send(site.keeping())
    max.send(site.closing())
    expect site.status() == :closed
  })
}

test "an assessment is refused from a screen that missed a recurrence" with scenarios {
  play(() => {
    site = recurred_case()
    from_old_screen = site.keeping()
    site.olga.send(Server.corrections.add_symptom(1, capping))
    expect refusal(site.mia, from_old_screen).starts_with("The symptom has come back since")
    site.mia.send(site.keeping())
    expect assessed(site) == [(["A", "BAD"], 2)]
  })
}

test "of two managers who assess at once, one goes through and the other is told" with scenarios {
  play(() => {
    (site, (max, _)) = (recurred_case(), invited("max", :manager))
    race(site.mia, site.keeping(3), max, site.keeping(4), outcome => {
      expect outcome.refusal().message.contains("changed since you saw it")
      expect assessed(site) == [(["BAD"], 3 + outcome.winner())]
      expect site.file().row.progress.target == 3 + outcome.winner()
    })
  })
}

test "a voided recurrence, or one after a closing, can't be assessed" with scenarios {
  play(() => {
    site = recurred_case()
    site.mia.send(site.voiding(2))
    expect refusal(site.mia, site.keeping()) == nothing_to_assess
    site.mia.send(site.closing())
    site.log("WORSE", february(20), [capping])
    expect site.status() == :came_back
    expect refusal(site.mia, site.keeping()) == "CA-001 is no longer open."
  })
}

test "a raised number outlasts a voiding, and holds once the case is closed" with scenarios {
  play(() => {
    site = recurred_case()
    site.mia.send(site.keeping(4))
    expect site.standing() == (:proving, 2, 4)
    site.mia.send(site.voiding(2))
    expect site.standing() == (:proving, 3, 4)
    expect refusal(site.mia, site.closing()) == "The proof isn't in yet. The count is 3 of 4."
    site.log("E", february(15))
    site.mia.send(site.closing())
    expect site.standing() == (:closed, 4, 4)
    expect site.file().history.last()?.step == some(:closed(4))
    site.mia.send(site.voiding(5))
    expect site.standing() == (:proof_voided, 3, 4)
  })
}

fn waiting_for(person: TestClient) -> List<Text> { person.open_tab("/").texts(css("#mine .badge")) }

test "a case that needs assessment is counted, and waits for those who may keep its plan"
    with scenarios, test_tabs {
  play(() => {
    (site, (max, _)) = (recurred_case(), invited("max", :manager))
    expect site.standing() == (:needs_assessment, 2, 2)
    expect refusal(site.mia, site.closing()) == "A recurrence has to be assessed first."
    expect site.olga.open_tab("/").texts(css(".stats dd")) == ["1", "0", "1", "0", "0"]
    expect waiting_for(site.mia) == ["Needs assessment"]
      and waiting_for(max) == ["Needs assessment"]
    expect waiting_for(site.ian).is_empty() and waiting_for(site.olga).is_empty()

    _ = max.send(site.writing(plan_with("New dies", february(10))))
    site.mia.send(Server.plans.approve(site.seen(), 2))
    expect waiting_for(site.mia) == ["Needs assessment"] and waiting_for(max).is_empty()
    max.send(Server.plans.send_back(site.seen(), "It has failed"))
    expect site.status() == :sent_back
  })
}

test "a recurrence that's found after an assessment needs another, whatever its day"
    with scenarios {
  play(() => {
    site = recurred_case()
    site.mia.send(site.keeping())
    expect site.standing() == (:ready, 2, 2)
    site.olga.send(Server.corrections.add_symptom(1, capping))
    expect site.standing() == (:needs_assessment, 2, 2)
    site.mia.send(site.keeping())
    expect assessed(site) == [(["BAD"], 2), (["A"], 2)] and site.status() == :ready
  })
}

test "assessments and a raised number lapse with the approval" with scenarios {
  is_sent_back = each(false, true)
  play(() => {
    (site, plan) = (recurred_case(), plan_with("New punches", february(10)))
    invited("max", :manager).0.send(site.keeping(4))
    if is_sent_back {
      site.mia.send(Server.plans.send_back(site.seen(), "Think again"))
    }

    site.approve(if is_sent_back { plan } else { Plan { ..plan, cause: "Wear" } }, 2)
    expect site.standing() == (:needs_assessment, 2, 2) and assessed(site) == [(["BAD"], 4)]

    site.mia.send(site.voiding(2))
    expect site.standing() == (:ready, 3, 2)
    site.log("BAD", february(12), [capping])
    expect site.status() == :needs_assessment

    _ = site.ian.send(site.writing(plan_with("New dies", february(12))))
    expect site.file().guide == Guide { before: Rate { seen: 1, batches: 2 }, suggested: 6 }
    site.mia.send(Server.plans.approve(site.seen(), 6))
    expect site.standing() == (:proving, 2, 6)
  })
}

test "an assessment that races a recurrence never covers it" with scenarios {
  play(() => {
    site = recurred_case()
    recurring = logging("WORSE", february(11), [capping])
    race(site.mia, site.keeping(), site.olga, recurring, outcome => {
      expect outcome.went_through(1) and site.status() == :needs_assessment
      expect assessed(site) == if outcome.went_through(0) { [(["BAD"], 2)] } else { [] }
    })
  })
}

// ## On the screen

const number_field = "Trouble-free batches needed"
const reason_field = "Why the fix still stands"

test "a manager assesses a recurrence, keeps the plan and closes the case"
    with scenarios, test_tabs {
  play(() => {
    site = recurred_case()
    tab = site.mia.open_tab("/cases/1")
    expect tab.texts(css("#standing .badge, #to-assess a, .tally strong"))
      == ["Needs assessment", "BAD, Feb 12, 2027", "2 of 2"]
    expect tab.is_visible("Seen in 0 of 0 batches before the fix, and in 1 of 4 batches since.")
    expect tab.value(number_field) == "2" and not tab.is_visible("Close case…")

    for blank in ["", " "] {
      tab.type(reason_field, blank)
      tab.click("Keep plan")
      expect site.status() == :needs_assessment
    }

    tab.type(reason_field, "Old punches refitted by mistake")
    for (number, why) in [
      ("1", "The number can't be lowered from 2."),
      ("501", "Enter a number from 1 to 500."),
    ] {
      tab.type(number_field, number)
      tab.click("Keep plan")
      expect tab.is_visible(why) and site.status() == :needs_assessment
    }

    tab.type(number_field, "2")
    tab.click("Keep plan")
    expect tab.texts(css("#standing .badge, #to-assess")) == ["Ready to close"]
    expect tab.texts(css("tbody .code, .assessor")) == ["D", "C", "BAD", "Assessed by mia", "A"]
    expect tab.is_visible("Reason: Old punches refitted by mistake")
    expect not tab.is_visible("Approved for") and not tab.is_visible("Keep plan")

    tab.click("Close case…")
    tab.click(role(:button, "Close case"))
    expect tab.texts(css("#standing .badge, .assessor")) == ["Closed", "Assessed by mia"]
    expect tab.texts(css("tbody .status")) == ["Counts", "Counts", "Recurrence", "Lost to a reset"]
  })
}

test "a raised number is on every screen, under the name of whoever raised it"
    with scenarios, test_tabs {
  play(() => {
    site = recurred_case()
    tab = invited("max", :manager).0.open_tab("/cases/1")
    tab.type(number_field, "4")
    tab.type(reason_field, "A one-off")
    tab.click("Keep plan")
    expect tab.texts(css("#standing .badge, .tally strong")) == ["Collecting proof", "2 of 4"]
    expect tab.texts(css(".history li:nth-child(-n+2) > *")) == [
      "Plan assessed and kept",
      "BAD, Feb 12, 2027",
      "Proof: 4 trouble-free batches",
      "Reason: A one-off",
      "max, Mar 1, 2027, 9:00 AM",
      "Plan approved",
      "Proof: 2 trouble-free batches",
      "Seen in 0 of 0 batches before the fix. The log gives no guide.",
      "mia, Mar 1, 2027, 9:00 AM",
    ]

    for address in ["/cases", "/"] {
      tab.visit(address)
      expect tab.texts(css(".meter span")) == ["2 of 4"] and tab.is_visible("Collecting proof")
    }

    // Keeping the number as it is doesn't make it Mia's.
    site.olga.send(Server.corrections.add_symptom(1, capping))
    tab.visit("/cases/1")
    expect tab.texts(css("#to-assess a")) == ["A, Feb 11, 2027"] and tab.value(number_field) == "4"
    site.mia.send(site.keeping(4))
    wait(2s)
    expect tab.texts(css(".assessor")) == ["Assessed by max", "Assessed by mia"]
    expect tab.texts(css(".facts dt"))[4..] == ["Approved for", "Proof needed"]
    facts = tab.texts(css(".facts dd"))[4..]
    expect facts[0].starts_with("2 trouble-free batches") and facts[0].contains("mia, Mar 1")
    expect facts[1].starts_with("4 trouble-free batches") and facts[1].contains("max, Mar 1")
  })
}

test "a recurrence that comes while a reason is being written isn't assessed unread"
    with scenarios, test_tabs {
  play(() => {
    site = recurred_case()
    tab = site.mia.open_tab("/cases/1")
    tab.type(reason_field, "A one-off")
    site.olga.send(Server.corrections.add_symptom(1, capping))
    wait(2s)
    tab.click("Keep plan")
    expect tab.has_text(css("body"), "has changed since") and assessed(site).is_empty()
    expect tab.texts(css("#to-assess a")) == ["A, Feb 11, 2027", "BAD, Feb 12, 2027"]
    expect tab.value(reason_field) == "A one-off"

    tab.set_network(:lost_reply(1))
    tab.click("Keep plan")
    wait(10s)
    expect assessed(site) == [(["A", "BAD"], 2)] and tab.is_visible("Ready to close")
  })
}

test "a plan's author is only offered sending it back, and the others nothing"
    with scenarios, test_tabs {
  play(() => {
    (site, (max, _)) = (recurred_case(), invited("max", :manager))
    _ = max.send(site.writing(plan_with("New dies", february(10))))
    expect site.mia.open_tab("/cases/1").count(css("#to-assess")) == 0
    site.mia.send(Server.plans.approve(site.seen(), 2))
    tabs = [copy site.mia, max, copy site.ian, copy site.olga].map(it => it.open_tab("/cases/1"))
    expect tabs.map(it => it.texts(css(".controls button")).join(", "))
      == ["Keep plan, Send plan back…", "Send plan back…", "", ""]
    expect tabs[1].has_text(css(".words"), "You worked on this plan")
    expect tabs.all(it => it.texts(css("#to-assess a")) == ["BAD, Feb 12, 2027"])
  })
}
