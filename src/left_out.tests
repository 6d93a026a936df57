import test_tabs { css, role, wait }
import time { Date }
import server/scenarios
import ./factory { Factory, february, plan_with, recurred_case }
import ./main { play }

fn move_fix(site: Factory, day: Date?) {
  _ = site.ian.send(site.writing(plan_with("New punches", day)))
}

const told_of_one = "Changing the fix's day has left out 1 batch that had the symptom."

test "a recurrence that the fix's day is moved past stays on its case, and the approver is told"
    with scenarios, test_tabs {
  play(() => {
    site = recurred_case()
    move_fix(site, february(12))
    tab = site.mia.open_tab("/cases/1")
    expect tab.texts(css("#standing .badge")) == ["Awaiting approval"]
    expect tab.texts(css("#left-out li")) == ["BAD, made Feb 12, 2027"]
    expect tab.has_text(css("#left-out"), "The fix was once dated Feb 10, 2027.")
    expect tab.has_text(css(".next-step"), told_of_one)
    expect tab.texts(css("#guide"))
      == ["Seen in 1 of 2 batches before the fix. The log suggests 6."]

    tab.type("Trouble-free batches needed", "2")
    tab.type("Reason, if fewer than suggested", "A short campaign")
    tab.click("Approve plan")
    expect tab.texts(css("#standing .badge, .tally strong")) == ["Ready to close", "2 of 2"]
    expect not tab.has_text(css(".next-step"), told_of_one)

    wait(1s)
    tab.click("Close case…")
    tab.click(role(:button, "Close case"))
    expect tab.texts(css("#standing .badge")) == ["Closed"]
    expect tab.texts(css("#left-out li")) == ["BAD, made Feb 12, 2027"]
  })
}

test "so does a voided one, also if the day is cleared, until the first day is put back"
    with scenarios, test_tabs {
  day = each(some(february(12)), none)
  play(() => {
    site = recurred_case()
    site.mia.send(site.voiding(2, "Wrong machine"))
    scenarios.wait(2h)
    move_fix(site, day)
    tab = site.mia.open_tab("/cases/1")
    listed: List<Text> = [
      "BAD, made Feb 12, 2027",
      "Voided: Wrong machine",
      "mia, Mar 1, 2027, 9:00 AM",
    ]
    expect tab.texts(css("#left-out li p, #left-out li small")) == listed
    expect tab.has_text(css(".next-step"), told_of_one) and tab.count(css("#voided")) == 0

    move_fix(site, february(10))
    wait(2s)
    expect tab.count(css("#left-out")) == 0 and not tab.has_text(css(".next-step"), "left out")
    expect tab.texts(css("#voided li p, #voided li small")) == listed
  })
}
