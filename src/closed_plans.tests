import calls { ExportCall }
import test_tabs { css, wait }
import server/scenarios { TestClient, kill, start }
import ./account { signed_in }
import ./case_list
import ./cases
import ./factory {
  Factory, capping, february, march, open_factory, opening, plan_with, race, refusal, specks,
}
import ./guide { Guide, Rate }
import ./main { play }
import ./people { invited }
import ./plans
import ./assessing

const press_1 = 5
const press_2 = 6
const press_3 = 7

// CA-001 was closed on Press 1's only batches, 1 and 2. Press 2 had capping in the first of its
// four, and Ivy, an investigator, has opened CA-002 for that.
fn second_press() -> (Factory, TestClient) {
  (site, (ivy, _)) = (open_factory(), invited("ivy", :investigator))
  for i in 1..=3 { _ = site.mia.send(Server.lists.add(:machine, "Press {i}")) }
  site.approve(plan_with("New punches", february(10)), 2, site.ian.send(opening(press_1)))
  for day in 11..=12 { site.log("B{day}", february(day), [], press_1) }
  site.mia.send(site.closing())
  for day in 20..=23 {
    site.log("B{day}", february(day), if day == 20 { [capping] } else { [] }, press_2)
  }

  _ = ivy.send(opening(press_2))
  (site, ivy)
}

// CA-003 is closed, but about specks. CA-004 is canceled and CA-005 is ready to close, both about
// capping on Press 3.
fn add_other_cases(site: Factory) {
  site.approve(plan_with("New filter", february(21)), 1, site.ian.send(opening(press_2, specks)))
  site.mia.send(site.closing(3))
  _ = site.ian.send(site.writing(plan_with("Oil it"), site.ian.send(opening(press_3))))
  site.mia.send(Server.cases.cancel(site.seen(4), "Opened by mistake"))
  site.approve(plan_with("New dies", february(10)), 1, site.ian.send(opening(press_3)))
  site.log("B11", february(11), [], press_3)
}

fn listed(site: Factory, number: Int = 2) -> List<(Int, Status)> {
  site.file(number).closed_plans.map(it => (it.number, it.status))
}

const listed_words = "#closed-plans a, #closed-plans span, #closed-plans dd"

test "a case with no plan lists a closed one, with a link to it" with scenarios, test_tabs {
  play(() => {
    (site, _) = second_press()
    tab = site.olga.open_tab("/cases/2")
    expect tab.texts(css(listed_words))
      == ["CA-001", "Press 1", "Closed", "Worn punches", "New punches"]
    tab.click("CA-001")
    expect tab.address() == "/cases/1" and tab.count(css("#closed-plans")) == 0
  })
}

test "only closed cases about the same symptom are listed, highest first"
    with scenarios, test_tabs {
  play(() => {
    (site, ivy) = second_press()
    add_other_cases(site)
    expect listed(site) == [(1, :closed)]
    site.mia.send(site.closing(5))
    site.mia.send(Server.lists.set_retired(press_3, true))
    shown = ivy.open_tab("/cases/2").texts(css(listed_words))
    expect shown[..5] == ["CA-005", "Press 3", "Closed", "Worn punches", "New dies"]
    expect shown[5..] == ["CA-001", "Press 1", "Closed", "Worn punches", "New punches"]
  })
}

test "a flagged case is listed, with the status that its own machine gives it"
    with scenarios, test_tabs {
  play(() => {
    (site, ivy) = second_press()
    add_other_cases(site)
    site.mia.send(site.closing(5))
    tab = ivy.open_tab("/cases/2")
    site.olga.send(site.voiding(1))
    wait(2s)
    expect tab.texts(css("#closed-plans .badge")) == ["Closed", "Proof voided"]
    site.log("B25", february(25), [capping], press_1)
    wait(2s)
    expect tab.texts(css("#closed-plans .badge")) == ["Closed", "Came back"]
  })
}

test "nothing is shown if there's no closed case, or the case has a plan or is canceled"
    with scenarios, test_tabs {
  play(() => {
    (site, ivy) = second_press()
    expect ivy.open_tab("/cases/{ivy.send(opening(press_2, specks))}").count(css("#closed-plans"))
      == 0

    site.mia.send(Server.cases.cancel(site.seen(2), "Opened by mistake"))
    expect listed(site).is_empty()

    number = ivy.send(opening(press_2))
    expect listed(site, number) == [(1, :closed)]
    _ = site.ian.send(site.writing(plan_with("New dies"), number))
    expect listed(site, number).is_empty()
    site.mia.send(Server.plans.send_back(site.seen(number), "No"))
    expect listed(site, number).is_empty()
  })
}

// ## Using a plan

fn using(source_number: Int = 1, number: Int = 2) -> ExportCall<()> {
  Server.plans.reuse(number, source_number)
}

const has_a_plan = "CA-002 already has a plan."

test "a used plan awaits approval with no day, and the closed case is as it was" with scenarios {
  play(() => {
    (site, ivy) = second_press()
    source = site.file(1)
    ivy.send(using())
    kill()
    start([])
    file = site.file(2)
    expect file.row.progress.status == :awaiting_approval and file.row.progress.target is none
    expect file.plan == plan_with("New punches") and file.closed_plans.is_empty()
    expect file.guide == Guide { before: Rate { seen: 1, batches: 4 }, suggested: 12 }
    expect file.history[1..].map(it => it.step) == [:taken_from(1, plan_with("New punches"))]
    expect file.history[1].byline.name == "ivy"
    expect site.file(1) == source
  })
}

test "a used plan is approved afresh, and its fix is made again" with scenarios, test_tabs {
  play(() => {
    (site, ivy) = second_press()
    ivy.send(using())
    expect refusal(site.mia, Server.plans.approve(site.seen(2), 2))
      == "The log suggests 12 batches. To approve fewer, give a reason."
    site.mia.send(Server.plans.approve(site.seen(2), 12))
    tab = ivy.open_tab("/cases/2")
    expect tab.texts(css("#standing .badge")) == ["Awaiting the fix"]
    tab.click("Record the fix")
    expect tab.texts(css("#standing .badge, .tally strong, #rates")) == [
      "Collecting proof",
      "0 of 12",
      "Seen in 1 of 4 batches before the fix. No batches have been made since.",
    ]
  })
}

test "a used plan is revised, and the history keeps the words that were taken"
    with scenarios, test_tabs {
  play(() => {
    (site, ivy) = second_press()
    ivy.send(using())
    tab = ivy.open_tab("/cases/2")
    tab.click("Revise the plan")
    tab.type("Cause", "Worn dies")
    tab.type("Day the fix was made", "2027-02-21")
    tab.click("Submit for approval")
    expect tab.is_visible("Seen in 1 of 2 batches before the fix. The log suggests 6.")
    site.mia.send(Server.plans.approve(site.seen(2), 6))
    wait(2s)
    expect tab.texts(css(".tally strong")) == ["2 of 6"]
    expect site.file(2).plan?.cause == "Worn dies" and site.file(1).plan?.cause == "Worn punches"
    expect tab.texts(css(".history li:nth-child(3) > *")) == [
      "Plan taken from CA-001",
      "Cause: Worn punches",
      "Fix: New punches",
      "ivy, Mar 1, 2027, 9:00 AM",
    ]

    tab.click("CA-001")
    expect tab.address() == "/cases/1"
  })
}

test "a plan whose symptom came back is used in its follow-up, and elsewhere" with scenarios {
  play(() => {
    (site, ivy) = second_press()
    site.log("B25", february(25), [capping], press_1)
    expect listed(site) == [(1, :came_back)]
    ivy.send(using(1, ivy.send(opening(press_1))))
    expect site.file(3).plan == plan_with("New punches") and site.status(1) == :came_back
    expect site.file(3).guide == Guide { before: Rate { seen: 1, batches: 3 }, suggested: 9 }
    ivy.send(using())
    expect site.file(2).plan == plan_with("New punches")
  })
}

test "only a case that would be listed has its plan used" with scenarios {
  play(() => {
    (site, ivy) = second_press()
    add_other_cases(site)
    untouched = site.file(2)
    expect refusal(ivy, using(3)) == "CA-003 is about another symptom."
    for other in [2, 4, 5] {
      expect refusal(ivy, using(other)) == "CA-00{other} isn't a closed case."
    }

    for call in [using(6), using(0), using(-1), using(1, 6)] {
      expect refusal(ivy, call) == "There's no such case."
    }

    expect site.file(2) == untouched
    site.mia.send(site.closing(5))
    site.mia.send(Server.lists.set_retired(press_3, true))
    ivy.send(using(5))
    expect site.file(2).plan == plan_with("New dies")
  })
}

test "an operator can't use a plan, and nobody can in a case that has ended" with scenarios {
  play(() => {
    (site, ivy) = second_press()
    expect refusal(site.olga, using()) == "Only an investigator or a quality manager can do that."
    site.mia.send(Server.cases.cancel(site.seen(2), "Opened by mistake"))
    expect refusal(ivy, using()) == "CA-002 is no longer open."
    expect refusal(ivy, using(1, 1)) == "CA-001 is no longer open."
  })
}

test "a plan that a case has is never replaced, whatever its stage" with scenarios {
  play(() => {
    ((site, ivy), his) = (second_press(), plan_with("New dies"))
    _ = site.ian.send(site.writing(his, 2))
    expect refusal(ivy, using()) == has_a_plan
    site.mia.send(Server.plans.approve(site.seen(2), 12))
    expect refusal(ivy, using()) == has_a_plan
    site.mia.send(Server.plans.send_back(site.seen(2), "No"))
    expect refusal(ivy, using()) == has_a_plan
    expect site.file(2).plan == his and site.status(2) == :sent_back
  })
}

test "of two people who use a plan at once, just one goes through" with scenarios {
  play(() => {
    (site, ivy) = second_press()
    race(ivy, using(), site.ian, using(), outcome => {
      expect outcome.refusal().message == has_a_plan
      expect site.file(2).history[1..] is [line]
        and line.step is :taken_from(1, _)
        and line.byline.name == ["ivy", "ian"][outcome.winner()]
    })
  })
}

test "of a plan that's used and one that's written at once, the first stands" with scenarios {
  play(() => {
    (site, ivy) = second_press()
    race(ivy, using(), site.ian, site.writing(plan_with("New dies"), 2), outcome => {
      expect site.file(2).history.size == 2
      expect site.file(2).plan?.fix == ["New punches", "New dies"][outcome.winner()]
    })
  })
}

test "neither whoever uses a plan nor whoever wrote it approves or keeps it" with scenarios {
  play(() => {
    ((site, ivy), (max, _), admin) = (second_press(), invited("max", :manager), signed_in("admin"))

    // Max writes CA-003's plan. The admin uses it in CA-004, and Ivy uses that one's in CA-002.
    _ = max.send(site.writing(plan_with("New dies"), ivy.send(opening(press_3))))
    for number in 3..=4 {
      if number == 4 { admin.send(using(3, ivy.send(opening(press_1)))) }
      site.mia.send(Server.plans.approve(site.seen(number), 1))
      ivy.send(Server.plans.record_fix(site.seen(number), march(number - 2)))
      scenarios.wait(24h)
      site.log("proof", march(number - 1), [], if number == 3 { press_3 } else { press_1 })
      site.mia.send(site.closing(number))
    }

    ivy.send(using(4))
    for author in [copy max, copy admin] {
      expect refusal(author, Server.plans.approve(site.seen(2), 12))
        == "You worked on this plan, so another quality manager has to approve it."
      expect author.send(Server.case_list.authored()) == [2]
    }

    site.approve(plan_with("New dies", february(19)), 2, 2)
    keeping = Server.assessing.keep_plan(site.seen(2), "It stands", 2)
    for author in [copy max, copy admin] {
      expect refusal(author, keeping)
        == "You worked on this plan, so another quality manager has to keep it."
    }

    site.mia.send(keeping)
  })
}

// ## The button

test "an investigator uses a plan with one press" with scenarios, test_tabs {
  is_reply_lost = each(false, true)
  play(() => {
    (site, ivy) = second_press()
    tab = ivy.open_tab("/cases/2")
    if is_reply_lost { tab.set_network(:lost_reply(1)) }
    tab.click("Use this plan")
    wait(10s)
    expect tab.texts(css("#standing .badge, #guide, #closed-plans"))
      == ["Awaiting approval", "Seen in 1 of 4 batches before the fix. The log suggests 12."]
    expect tab.texts(css(".facts dd"))[2..] == ["Worn punches", "New punches", "Not yet"]
    expect tab.texts(css(".history strong")) == ["Plan taken from CA-001", "Case opened"]
    expect not tab.has_text(css("body"), has_a_plan) and site.status(1) == :closed
  })
}

test "using a plan puts away the form in which one was being written" with scenarios, test_tabs {
  play(() => {
    tab = second_press().1.open_tab("/cases/2")
    tab.click("Write the plan")
    tab.type("Cause", "Perhaps the")
    tab.click("Use this plan")
    expect tab.texts(css(".facts dd"))[2..] == ["Worn punches", "New punches", "Not yet"]
    tab.click("Revise the plan")
    expect tab.value("Cause") == "Worn punches" and tab.value("Fix") == "New punches"
  })
}

test "each listed case has its own button, for all but operators" with scenarios, test_tabs {
  (row, fix) = each((1, "New dies"), (2, "New punches"))
  play(() => {
    (site, ivy) = second_press()
    add_other_cases(site)
    site.mia.send(site.closing(5))
    tabs = [ivy, copy site.mia, copy site.olga].map(it => it.open_tab("/cases/2"))
    expect tabs.map(it => it.count(css("#closed-plans button"))) == [2, 2, 0]
    tabs[1].click(css("#closed-plans li:nth-child({row}) button"))
    expect site.file(2).plan == plan_with(fix)
  })
}

test "a press from a screen that missed another's plan is refused" with scenarios, test_tabs {
  is_sent_back = each(false, true)
  play(() => {
    (site, ivy) = second_press()
    tab = ivy.open_tab("/cases/2")
    tab.set_network(:late_request(5s), only: "plans")
    tab.click("Use this plan")
    _ = site.ian.send(site.writing(plan_with("New dies"), 2))
    if is_sent_back { site.mia.send(Server.plans.send_back(site.seen(2), "No")) }
    wait(6s)
    expect tab.is_visible(has_a_plan) and tab.is_visible("New dies")
    expect site.file(2).plan == plan_with("New dies")
    expect site.status(2) == if is_sent_back { :sent_back } else { :awaiting_approval }
  })
}
