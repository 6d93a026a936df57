import test_tabs { css, role, wait }
import server/scenarios
import ./factory { capping, coater, february, plan_with, proved_case, refusal, specks }
import ./main { play }
import ./people { invited }
import ./plans

test "a voided recurrence stays on its case, and whoever closes it is told"
    with scenarios, test_tabs {
  play(() => {
    site = proved_case()
    site.log("BAD", february(14), [capping])
    expect site.file().row.progress.count == 0
    scenarios.wait(2h)
    site.mia.send(site.voiding(3, "Wrong machine"))

    // None of these would be a recurrence.
    site.log("clean", february(15))
    site.log("day of the fix", february(10), [capping])
    site.log("other symptom", february(15), [specks])
    site.log("other machine", february(15), [capping], coater)
    for id in 4..=7 { site.mia.send(site.voiding(id)) }

    tab = site.mia.open_tab("/cases/1")
    listed: List<Text> = [
      "BAD, made Feb 14, 2027",
      "Voided: Wrong machine",
      "mia, Mar 1, 2027, 11:00 AM",
    ]
    expect tab.texts(css(".tally > *")) == ["2 of 2", "trouble-free"]
    expect tab.texts(css("#voided li p, #voided li small")) == listed
    tab.click("Close case…")
    expect tab.has_text(role(:dialog), "It has 1 voided recurrence.")
    tab.click(role(:button, "Close case"))
    expect tab.texts(css("#standing .badge")) == ["Closed"]
    expect tab.texts(css("#voided li p, #voided li small")) == listed
  })
}

test "a case isn't closed from a screen that didn't list a voided recurrence"
    with scenarios, test_tabs {
  play(() => {
    (site, (mo, _)) = (proved_case(), invited("mo", :manager))
    from_old_screen = site.closing()
    site.log("BAD", february(14), [capping])
    mo.send(site.voiding(3))
    expect refusal(site.mia, from_old_screen).starts_with("A recurrence has been voided")
    expect site.status() == :ready

    tab = site.mia.open_tab("/cases/1")
    expect tab.texts(css("#voided a")) == ["BAD"]
    tab.click("Close case…")
    tab.click(role(:button, "Close case"))
    expect site.status() == :closed
  })
}

test "a recurrence that's voided while the closer is being asked stops the close"
    with scenarios, test_tabs {
  play(() => {
    site = proved_case()
    tab = site.mia.open_tab("/cases/1")
    tab.click("Close case…")
    site.log("BAD", february(12), [capping])
    site.log("C", february(14))
    site.mia.send(site.voiding(3))
    wait(2s)
    expect tab.texts(css("#voided a")) == ["BAD"]
    tab.click(role(:button, "Close case"))
    expect tab.has_text(css("body"), "A recurrence has been voided") and site.status() == :ready
  })
}

test "a recurrence that's voided after the closing is listed, and flags nothing" with scenarios {
  play(() => {
    site = proved_case()
    site.mia.send(site.closing())
    site.log("BAD", february(14), [capping])
    site.mia.send(site.voiding(3))
    expect site.status() == :closed and site.file().voided.map(it => it.number) == ["BAD"]
  })
}

test "a voided recurrence stops no step but a close" with scenarios {
  play(() => {
    site = proved_case()
    _ = site.ian.send(site.writing(plan_with("New dies", february(10))))
    from_old_screen = Server.plans.approve(site.seen(), 2)
    site.log("BAD", february(14), [capping])
    site.mia.send(site.voiding(3))
    site.mia.send(from_old_screen)
  })
}
