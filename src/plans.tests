import test_tabs { css, wait }
import server/scenarios
import ./account { signed_in }
import ./factory {
  Factory, capping, coater, february, march, open_case, plan_with, race, refusal, specks,
}
import ./main { play, play_in_zone }
import ./people { invited }

const own_plan = "You worked on this plan, so another quality manager has to approve it."

test "nobody approves a plan that they've worked on, even after another's rewrite" with scenarios {
  play(() => {
    (site, admin) = (open_case(), signed_in("admin"))
    _ = admin.send(site.writing(plan_with("New punches")))
    expect refusal(admin, Server.plans.approve(site.seen(), 3)) == own_plan
    _ = site.ian.send(site.writing(plan_with("New dies")))
    expect refusal(admin, Server.plans.approve(site.seen(), 3)) == own_plan
    site.mia.send(Server.plans.approve(site.seen(), 3))
    expect site.status() == :awaiting_fix
  })
}

test "each step of a plan takes the right role, and the step before it" with scenarios {
  play(() => {
    site = open_case()
    (only_managers, only_investigators) = ("Only a quality manager", "Only an investigator")
    expect refusal(site.mia, Server.plans.approve(site.seen(), 3))
      == "There's no plan waiting for approval."
    expect refusal(site.mia, Server.plans.send_back(site.seen(), "No"))
      == "There's no plan to send back."
    expect refusal(site.olga, site.writing(plan_with("Oil it"))).starts_with(only_investigators)

    _ = site.mia.send(site.writing(plan_with("New punches")))
    recording = Server.plans.record_fix(site.seen(), march(1))
    expect refusal(site.ian, Server.plans.approve(site.seen(), 3)).starts_with(only_managers)
    expect refusal(site.ian, Server.plans.send_back(site.seen(), "No")).starts_with(only_managers)
    expect refusal(site.olga, recording).starts_with(only_investigators)
    expect refusal(site.ian, recording) == "The plan hasn't been approved."
  })
}

test "a plan isn't approved or overwritten from a screen that shows an older one" with scenarios {
  play(() => {
    site = open_case()
    _ = site.ian.send(site.writing(plan_with("New punches")))
    (old_screen, old_form) = (site.seen(), site.writing(plan_with("Slow the turret")))
    _ = site.ian.send(site.writing(plan_with("Do nothing")))
    expect refusal(site.mia, Server.plans.approve(old_screen, 3))
      .contains("changed since you saw it")
    expect refusal(site.mia, old_form).contains("changed")
    expect site.status() == :awaiting_approval and site.file().plan?.fix == "Do nothing"
  })
}

test "a changed plan loses its approval, and an unchanged one keeps it" with scenarios {
  play(() => {
    site = open_case()
    site.approve(plan_with("New punches", february(10)), 3)
    _ = site.ian.send(site.writing(plan_with("New punches", february(10))))
    expect site.status() == :proving
    _ = site.ian.send(site.writing(plan_with("New punches", february(2))))
    expect site.status() == :awaiting_approval
  })
}

test "a fix is recorded once, between the day of its approval and today" with scenarios {
  play(() => {
    (site, too_late) = (open_case(), "A fix can't be dated in the future.")
    expect refusal(site.ian, site.writing(plan_with("New punches", march(2)))) == too_late
    site.approve(plan_with("New punches"), 3)
    expect refusal(site.ian, Server.plans.record_fix(site.seen(), march(2))) == too_late
    expect refusal(site.ian, Server.plans.record_fix(site.seen(), february(28)))
      .starts_with("That's before the approval.")
    site.ian.send(Server.plans.record_fix(site.seen(), march(1)))
    expect site.status() == :proving
    expect refusal(site.ian, Server.plans.record_fix(site.seen(), march(1)))
      .starts_with("The fix is already recorded.")
  })
}

test "of two managers who approve at once, one sets the number and the other is told"
    with scenarios {
  play(() => {
    site = open_case()
    _ = site.ian.send(site.writing(plan_with("New punches")))
    (for_10, for_11) =
      (Server.plans.approve(site.seen(), 10), Server.plans.approve(site.seen(), 11))
    race(site.mia, for_10, signed_in("admin"), for_11, outcome => {
      expect outcome.refusal().message.contains("changed since you saw it")
      expect site.file().row.progress.target == 10 + outcome.winner()
    })
  })
}

test "a manager who has been demoted can't approve from their old screen" with scenarios {
  play(() => {
    (site, (mo, mo_id)) = (open_case(), invited("mo", :manager))
    _ = site.ian.send(site.writing(plan_with("New punches")))
    approving = Server.plans.approve(site.seen(), 3)
    signed_in("admin").send(Server.people.set_role(mo_id, :investigator))
    expect refusal(mo, approving) == "Only a quality manager can do that."
  })
}

test "an approval that races a rewrite never lands on the new plan" with scenarios {
  play(() => {
    site = open_case()
    _ = site.ian.send(site.writing(plan_with("New punches")))
    approving = Server.plans.approve(site.seen(), 3)
    race(site.mia, approving, site.ian, site.writing(plan_with("Do nothing")), outcome => {
      history = site.file().history.map(line => line.step)
      expect outcome.went_through(1) and site.status() == :awaiting_approval
      expect history.any(step => step is :approved_on(3, _)) == outcome.went_through(0)
      expect history.last() == some(:proposed(plan_with("Do nothing")))
    })
  })
}

// ## The guide to the number

// Ian's plan awaits approval, and the press had capping in 3 of its 20 batches up to the fix.
fn three_in_twenty() -> Factory {
  site = open_case()
  for i in 0..20 {
    symptoms: List<Int> = match i {
      0 | 9 | 19 => [capping]
      4 => [specks]
      else => []
    }

    site.log("B{i}", february(1 + i / 2), symptoms)
  }

  site.log("voided", february(5), [capping])
  site.mia.send(site.voiding(21))
  site.log("elsewhere", february(5), [capping], coater)
  site.log("later", february(11), [capping])
  _ = site.ian.send(site.writing(plan_with("New punches", february(10))))
  site
}

fn latest_line(site: Factory) -> List<Text> {
  site.olga.open_tab("/cases/1").texts(css(".history li:first-child p"))
}

test "approving as many batches as are suggested needs no reason" with scenarios, test_tabs {
  play(() => {
    site = three_in_twenty()
    site.mia.send(Server.plans.approve(site.seen(), 20))
    expect latest_line(site) == [
      "Proof: 20 trouble-free batches",
      "Seen in 3 of 20 batches before the fix. The log suggests 20.",
    ]
  })
}

test "approving fewer takes a reason, which the history keeps with the figures"
    with scenarios, test_tabs {
  play(() => {
    site = three_in_twenty()
    expect refusal(site.mia, Server.plans.approve(site.seen(), 19))
      == "The log suggests 20 batches. To approve fewer, give a reason."
    site.mia.send(Server.plans.approve(site.seen(), 19, "The line is being retired"))
    site.mia.send(site.voiding(1))
    site.log("logged late", february(3))
    expect latest_line(site) == [
      "Proof: 19 trouble-free batches",
      "Seen in 3 of 20 batches before the fix. The log suggests 20.",
      "Reason: The line is being retired",
    ]
  })
}

test "with no symptom in the last 50 batches, any number is approved" with scenarios, test_tabs {
  play(() => {
    site = open_case()
    for i in 0..51 {
      site.log("B{i}", february(9), if i == 0 { [capping] } else { [] })
    }

    site.approve(plan_with("New punches", february(10)), 1)
    expect latest_line(site) == [
      "Proof: 1 trouble-free batch",
      "Seen in 0 of 50 batches before the fix. The log gives no guide.",
    ]
  })
}

const number_field = "Trouble-free batches needed"
const reason_field = "Reason, if fewer than suggested"

test "an approver sees the guide, and a blank reason isn't one" with scenarios, test_tabs {
  play(() => {
    site = three_in_twenty()
    tab = site.mia.open_tab("/cases/1")
    expect tab.texts(css("#guide, #rates")) == [
      "Seen in 3 of 20 batches before the fix. The log suggests 20.",
      "Seen in 3 of 20 batches before the fix, and in 1 of 1 batch since.",
    ]

    tab.type(number_field, "19")
    no_reason = "The log suggests 20 batches. To approve fewer, give a reason."
    not_prose = "Write something, in up to 2,000 characters."
    for (blank, why) in [("", no_reason), (" \n ", no_reason), ("\u{200b}", not_prose)] {
      tab.type(reason_field, blank)
      tab.click("Approve plan")
      expect site.status() == :awaiting_approval and tab.value(number_field) == "19"
      expect tab.is_visible(why)
    }

    tab.type(reason_field, "The line is being retired")
    tab.click("Approve plan")
    expect tab.is_visible("Reason: The line is being retired") and tab.count(css("#guide")) == 0
    expect tab.texts(css("#standing .badge")) == ["Needs assessment"]
    expect tab.value("Why the fix still stands") == ""
    expect site.file().row.progress.target == 19
  })
}

test "an approval goes by the log as it is when it reaches the server" with scenarios, test_tabs {
  play(() => {
    site = open_case()
    for i in 0..10 {
      site.log("B{i}", february(8), if i < 2 { [capping] } else { [] })
    }

    _ = site.ian.send(site.writing(plan_with("New punches", february(10))))
    tab = site.mia.open_tab("/cases/1")
    expect tab.is_visible("Seen in 2 of 10 batches before the fix. The log suggests 15.")
    tab.type(number_field, "15")
    tab.set_network(:late_request(5s), only: "plans")
    tab.click("Approve plan")
    site.log("logged late", february(9))
    wait(8s)
    tab.set_network(:ok)
    expect tab.is_visible("The log suggests 17 batches. To approve fewer, give a reason.")
    expect site.status() == :awaiting_approval and tab.value(number_field) == "15"

    tab.type(number_field, "17")
    tab.click("Approve plan")
    expect latest_line(site) == [
      "Proof: 17 trouble-free batches",
      "Seen in 2 of 11 batches before the fix. The log suggests 17.",
    ]
  })
}

test "a plan with no day for its fix goes by the factory's today" with scenarios, test_tabs {
  // It's still 1 March in UTC.
  play_in_zone("LINT-14", () => {
    site = open_case()
    scenarios.wait(2h)
    site.log("B1", february(20))
    site.log("B2", march(2), [capping])
    _ = site.ian.send(site.writing(plan_with("New punches")))
    expect site.mia.open_tab("/cases/1").texts(css("#guide, #rates"))
      == ["Seen in 1 of 2 batches before the fix. The log suggests 6."]
    expect refusal(site.mia, Server.plans.approve(site.seen(), 5)).starts_with("The log suggests 6")
    site.mia.send(Server.plans.approve(site.seen(), 6))
  })
}
