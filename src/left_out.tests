import test_tabs { css, role, wait }
import time { Date }
import server/scenarios
import ./cases
import ./factory {
  Factory, capping, coater, february, march, opening, plan_with, proved_case, recurred_case, specks,
}
import ./main { play }
import ./plans

fn move_fix(site: Factory, day: Date?) {
  _ = site.ian.send(site.writing(plan_with("New punches", day)))
}

const told_of_one = "Changing the fix's day has left out 1 batch that had the symptom."

test "a recurrence that the fix's day is moved past stays on its case, and the approver is told"
    with scenarios, test_tabs {
  play(() => {
    site = recurred_case()
    move_fix(site, february(12))
    tab = site.mia.open_tab("/cases/1")
    expect tab.texts(css("#standing .badge")) == ["Awaiting approval"]
    expect tab.texts(css("#left-out li")) == ["BAD, made Feb 12, 2027"]
    expect tab.has_text(css("#left-out"), "The fix was once dated Feb 10, 2027.")
    expect tab.has_text(css(".next-step"), told_of_one)
    expect tab.texts(css("#guide"))
      == ["Seen in 1 of 2 batches before the fix. The log suggests 6."]

    tab.type("Trouble-free batches needed", "2")
    tab.type("Reason, if fewer than suggested", "A short campaign")
    tab.click("Approve plan")
    expect tab.texts(css("#standing .badge, .tally strong")) == ["Ready to close", "2 of 2"]
    expect not tab.has_text(css(".next-step"), told_of_one)

    wait(1s)
    tab.click("Close case…")
    tab.click(role(:button, "Close case"))
    expect tab.texts(css("#standing .badge")) == ["Closed"]
    expect tab.texts(css("#left-out li")) == ["BAD, made Feb 12, 2027"]
  })
}

test "so does a voided one, also if the day is cleared, until the first day is put back"
    with scenarios, test_tabs {
  day = each(some(february(12)), none)
  play(() => {
    site = recurred_case()
    site.mia.send(site.voiding(2, "Wrong machine"))
    scenarios.wait(2h)
    move_fix(site, day)
    tab = site.mia.open_tab("/cases/1")
    listed: List<Text> = [
      "BAD, made Feb 12, 2027",
      "Voided: Wrong machine",
      "mia, Mar 1, 2027, 9:00 AM",
    ]
    expect tab.texts(css("#left-out li p, #left-out li small")) == listed
    expect tab.has_text(css(".next-step"), told_of_one) and tab.count(css("#voided")) == 0

    move_fix(site, february(10))
    wait(2s)
    expect tab.count(css("#left-out")) == 0 and not tab.has_text(css(".next-step"), "left out")
    expect tab.texts(css("#voided li p, #voided li small")) == listed
  })
}

fn numbers(site: Factory) -> List<Text> {
  (site.file().left_out?.batches else []).map(it => it.number)
}

fn log_four_more(site: Factory) {
  site.log("E", february(10), [capping])
  site.log("F", february(11), [capping])
  site.log("G", february(13), [capping])
  site.log("H", february(11), [capping], coater)
}

test "the list follows the log, from after the earliest day up to the present one"
    with scenarios, test_tabs {
  play(() => {
    site = recurred_case()
    move_fix(site, february(12))
    tab = site.mia.open_tab("/cases/1")
    log_four_more(site)
    site.log("other symptom", february(11), [specks])
    wait(2s)
    expect tab.texts(css("#left-out li")) == ["BAD, made Feb 12, 2027", "F, made Feb 11, 2027"]
    expect tab.has_text(css(".next-step"), "has left out 2 batches")
    expect site.file().trail.filter(it => it.verdict is :recurrence).map(it => it.batch.number)
      == ["G"]

    move_fix(site, none)
    expect numbers(site) == ["BAD", "F", "G"]
  })
}

test "there's no list if the day is moved earlier, or the case is canceled" with scenarios {
  play(() => {
    site = recurred_case()
    move_fix(site, february(9))
    log_four_more(site)
    expect site.file().left_out is none

    // The 9th was never approved.
    move_fix(site, february(10))
    expect site.file().left_out?.earliest_day == february(9) and numbers(site) == ["E"]

    site.mia.send(Server.cases.cancel(site.seen(), "It was the coater"))
    expect site.file().left_out is none
  })
}

test "a day that was recorded after the approval counts, and another case's doesn't"
    with scenarios {
  play(() => {
    site = proved_case()
    site.mia.send(site.closing())
    site.log("BAD", february(20), [capping])
    site.ian.send(Server.plans.reuse(site.ian.send(opening()), 1))
    site.mia.send(Server.plans.approve(site.seen(2), 2, "A short campaign"))
    site.ian.send(Server.plans.record_fix(site.seen(2), march(1)))
    scenarios.wait(24h)
    site.log("WORSE", march(2), [capping])
    _ = site.ian.send(site.writing(plan_with("New dies"), 2))
    listed = site.file(2).left_out else panic("WORSE is left out")
    expect listed.earliest_day == march(1) and listed.batches.map(it => it.number) == ["WORSE"]
    expect site.file(1).left_out is none
  })
}

test "a batch that's left out stops no step, resets nothing and flags nothing"
    with scenarios, test_tabs {
  play(() => {
    site = recurred_case()
    move_fix(site, february(12))
    tab = site.mia.open_tab("/cases/1")
    tab.type("Trouble-free batches needed", "2")
    tab.type("Reason, if fewer than suggested", "A short campaign")
    site.log("E", february(11), [capping])
    wait(2s)
    tab.click("Approve plan")
    expect site.standing() == (:ready, 2, 2)

    wait(1s)
    tab.click("Close case…")
    site.log("F", february(12), [capping])
    site.mia.send(site.voiding(2))
    wait(2s)
    tab.click(role(:button, "Close case"))
    site.log("G", february(11), [capping])
    expect site.standing() == (:closed, 2, 2) and numbers(site) == ["BAD", "E", "F", "G"]
  })
}

// ## Beside voided recurrences

// Mia has voided BAD and two later recurrences, and Ian has moved the fix to BAD's day.
fn with_both_lists() -> Factory {
  site = recurred_case()
  site.log("WORSE", february(16), [capping])
  site.log("LATE", february(15), [capping])
  for (id, reason) in [(6, "Typo"), (5, "Wrong machine"), (2, "Retested")] {
    site.mia.send(site.voiding(id, reason))
  }

  move_fix(site, february(12))
  site
}

test "a case has both lists, and the approver and the closer are each told of their own"
    with scenarios, test_tabs {
  play(() => {
    tab = with_both_lists().mia.open_tab("/cases/1")
    expect tab.texts(css("#left-out h2, #left-out li p")) == [
      "1 batch left out by changing the fix's day",
      "BAD, made Feb 12, 2027",
      "Voided: Retested",
    ]

    expect tab.texts(css("#voided h2, #voided li p")) == [
      "2 voided recurrences",
      "WORSE, made Feb 16, 2027",
      "Voided: Wrong machine",
      "LATE, made Feb 15, 2027",
      "Voided: Typo",
    ]

    expect tab.has_text(css(".next-step"), told_of_one)
    tab.type("Trouble-free batches needed", "2")
    tab.click("Approve plan")
    expect tab.texts(css("#standing .badge")) == ["Ready to close"]

    wait(1s)
    tab.click("Close case…")
    expect tab.texts(css("dialog p"))[0].starts_with("It has 2 voided recurrences.")
  })
}

test "a canceled case has neither list, and only takes comments" with scenarios, test_tabs {
  play(() => {
    tab = with_both_lists().mia.open_tab("/cases/1")
    tab.click("Cancel case…")
    tab.type("Reason", "It was the coater")
    tab.click(role(:button, "Cancel case"))
    expect tab.texts(css("main h2")) == ["This case was canceled", "Problem and plan", "History"]
    expect tab.texts(css(".facts dt")) == ["What was seen"]
    expect tab.texts(css(".history strong"))
      == ["Case canceled", "Plan submitted", "Plan approved", "Plan submitted", "Case opened"]
    expect tab.texts(css("main button, main .button")) == ["Add comment"]
  })
}
