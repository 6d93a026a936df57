// A case's screen, as each kind of person uses it.
import test_tabs { css, role, wait }
import server/scenarios
import ./factory { capping, february, open_case, open_factory, plan_with, proved_case }
import ./main { play }
import ./plans
import ./progress { Status }

test "a case is opened, commented on, canceled and listed" with scenarios, test_tabs {
  play(() => {
    site = open_factory()
    ian = site.ian.open_tab("/cases")
    expect ian.is_visible("No case has been opened yet.")
    ian.click("Open a case")
    ian.type("Symptom", "Specks")
    ian.type("Machine", "Coater")
    ian.type("What was seen?", "Black specks")
    ian.click("Open case")
    expect ian.texts(css("h1, #standing span")) == ["Specks on Coater", "CA-001", "Investigating"]
    expect not ian.is_visible("Cancel case…")

    olga = site.olga.open_tab("/cases/1")
    olga.type("Comment", "Only on nights")
    olga.click("Add comment")

    mia = site.mia.open_tab("/cases/1")
    mia.click("Cancel case…")
    mia.type("Reason", "It was the press")
    mia.click(role(:button, "Cancel case"))
    expect mia.texts(css(".history strong, .history p"))
      == ["Case canceled", "It was the press", "Comment", "Only on nights", "Case opened"]

    olga.visit("/cases")
    expect olga.texts(css("tbody td"))
      == ["CA-001", "Specks", "Coater", "Canceled", "", "Mar 1, 2027"]
    expect not olga.is_visible("Open a case")
  })
}

test "a plan is written, sent back, revised, approved and carried out" with scenarios, test_tabs {
  play(() => {
    site = open_case()
    ian = site.ian.open_tab("/cases/1")
    ian.click("Write the plan")
    ian.type("Cause", "Worn punches")
    ian.type("Fix", "Polish them")
    ian.click("Submit for approval")
    wait(2s)
    expect not ian.is_visible("Approve plan")

    mia = site.mia.open_tab("/cases/1")
    mia.click("Send plan back…")
    mia.type("Reason", "They're past polishing")
    mia.click(role(:button, "Send plan back"))
    wait(2s)
    expect ian.texts(css(".words > *")) == ["The plan was sent back", "They're past polishing"]
    ian.click("Revise the plan")
    ian.type("Fix", "New punches")
    ian.click("Submit for approval")
    wait(2s)

    mia.reload()
    mia.type("Trouble-free batches needed", "0")
    mia.click("Approve plan")
    expect mia.is_visible("Enter a number from 1 to 500.")
    mia.type("Trouble-free batches needed", "4")
    mia.click("Approve plan")
    wait(2s)
    ian.click("Record the fix")
    expect ian.texts(css(".facts dd"))[..4]
      == ["Tops split off", "Worn punches", "New punches", "Mar 1, 2027"]
    expect ian.texts(css(".facts dd"))[4].starts_with("4 trouble-free batches")
    expect ian.is_visible("4 trouble-free batches to go on Press.")
    expect ian.texts(css(".history li > p")) == [
      "Made on Mar 1, 2027",
      "Proof: 4 trouble-free batches",
      "Seen in 0 of 0 batches before the fix. The log gives no guide.",
      "They're past polishing",
    ]
    ian.click(css(".history li:nth-child(5) summary"))
    expect ian.is_visible("Fix: Polish them")
  })
}

test "a plan's author is told why they can't approve it, and an operator only reads"
    with scenarios, test_tabs {
  play(() => {
    site = open_case()
    _ = site.mia.send(site.writing(plan_with("New punches")))
    (mia, olga) = (site.mia.open_tab("/cases/1"), site.olga.open_tab("/cases/1"))
    expect mia.has_text(css(".words"), "You worked on this plan")
      and not mia.is_visible("Approve plan")
    expect olga.texts(css("main button")) == ["Add comment"]
  })
}

test "a plan that changes while it's being read isn't approved unread" with scenarios, test_tabs {
  play(() => {
    site = open_case()
    _ = site.ian.send(site.writing(plan_with("New punches")))
    mia = site.mia.open_tab("/cases/1")
    mia.type("Trouble-free batches needed", "4")
    _ = site.ian.send(site.writing(plan_with("Do nothing")))
    wait(2s)
    mia.click("Approve plan")
    expect mia.has_text(css("body"), "has changed since") and site.status() == :awaiting_approval
  })
}

test "a manager withdraws an approval, to ask for more proof" with scenarios, test_tabs {
  play(() => {
    site = proved_case()
    site.olga.send(site.voiding(1))
    mia = site.mia.open_tab("/cases/1")
    mia.click("Send plan back…")
    mia.type("Reason", "Two are too few")
    mia.click(role(:button, "Send plan back"))
    expect site.status() == :sent_back
    site.approve(plan_with("New punches", february(10)), 6)
    wait(2s)
    expect mia.texts(css(".tally strong")) == ["1 of 6"]
  })
}

test "a new fix isn't proved by batches that were made under the failed one"
    with scenarios, test_tabs {
  play(() => {
    site = open_case()
    site.approve(plan_with("Polish the punches", february(10)), 2)
    site.log("again", february(11), [capping])
    site.log("B1", february(12))
    site.log("B2", february(13))

    ian = site.ian.open_tab("/cases/1")
    ian.click("Revise the plan")
    ian.type("Fix", "Fit new punches next week")
    ian.click("Submit for approval")
    expect site.file().plan == plan_with("Polish the punches", february(10))

    ian.type("Day the fix was made", "")
    ian.click("Submit for approval")
    site.mia.send(Server.plans.approve(site.seen(), 2, "A short campaign"))
    expect site.status() == :awaiting_fix and site.file().row.progress.count == 0
  })
}

test "a fix is only ever saved with a day that someone gave for it" with scenarios, test_tabs {
  set_time_limit(2m)
  stage = each(Status.awaiting_approval, :sent_back, :proving)
  (fix, day) = (each("Polish", "Replace"), each(some(february(10)), some(february(20)), none))
  play(() => {
    (site, first) = (open_case(), plan_with("Polish", february(10)))
    _ = site.ian.send(site.writing(first))
    if stage is :sent_back { site.mia.send(Server.plans.send_back(site.seen(), "No")) }
    if stage is :proving { site.mia.send(Server.plans.approve(site.seen(), 2)) }

    ian = site.ian.open_tab("/cases/1")
    ian.click("Revise the plan")
    ian.type("Cause", "Rust")
    ian.type("Fix", fix)
    if day != first.fixed_on {
      ian.type("Day the fix was made", day.map(it => "{it}") else "")
    }

    ian.click("Submit for approval")
    if fix != first.fix and day == first.fixed_on {
      expect site.file().plan == first and site.status() == stage
      ian.click("The fix as it now reads was made on Feb 10, 2027")
      ian.click("Submit for approval")
    }

    expect site.file().plan == Plan { cause: "Rust", fix, fixed_on: day }
  })
}

test "a case says that no batches have been made since its fix, until one has"
    with scenarios, test_tabs {
  play(() => {
    site = open_case()
    site.log("same day", february(10), [capping])
    site.approve(plan_with("New punches", february(10)), 3)
    tab = site.olga.open_tab("/cases/1")
    expect tab.texts(css("#rates"))
      == ["Seen in 1 of 1 batch before the fix. No batches have been made since."]

    site.log("next day", february(11))
    wait(2s)
    expect tab.texts(css("#rates"))
      == ["Seen in 1 of 1 batch before the fix, and in 0 of 1 batch since."]
  })
}
