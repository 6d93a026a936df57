import test_tabs { css, role, wait }
import server/scenarios
import ./factory { capping, coater, february, ready_case, refusal, specks }
import ./main { play }
import ./people { invited }

test "a voided recurrence stays on its case, and whoever closes it is told"
    with scenarios, test_tabs {
  play(() => {
    site = ready_case()
    site.log("BAD", february(13), [capping])
    expect site.file().row.progress.count == 0
    scenarios.wait(2h)
    site.mia.send(site.voiding(3, "Wrong machine"))

    // None of these would be a recurrence.
    site.log("clean", february(14))
    site.log("day of the fix", february(10), [capping])
    site.log("other symptom", february(14), [specks])
    site.log("other machine", february(14), [capping], coater)
    for id in 4..=7 { site.mia.send(site.voiding(id)) }

    tab = site.mia.open_tab("/cases/1")
    listed: List<Text> = [
      "BAD, made Feb 13, 2027",
      "Voided: Wrong machine",
      "mia, Mar 1, 2027, 11:00 AM",
    ]
    expect tab.texts(css(".tally > *")) == ["2 of 2", "trouble-free"]
    expect tab.texts(css("#voided li p, #voided li small")) == listed
    tab.click("Close case…")
    expect tab.has_text(role(:dialog), "It has 1 voided recurrence.")
    tab.click(role(:button, "Close case"))
    expect tab.texts(css("#standing .badge")) == ["Closed"]
    expect tab.texts(css("#voided li p, #voided li small")) == listed
  })
}

test "a case isn't closed from a screen that didn't list a voided recurrence"
    with scenarios, test_tabs {
  play(() => {
    (site, (mo, _)) = (ready_case(), invited("mo", :manager))
    from_old_screen = site.closing()
    site.log("BAD", february(13), [capping])
    mo.send(site.voiding(3))
    expect refusal(site.mia, from_old_screen).starts_with("A recurrence has been voided")
    expect site.status() == :ready

    tab = site.mia.open_tab("/cases/1")
    expect tab.texts(css("#voided a")) == ["BAD"]
    tab.click("Close case…")
    tab.click(role(:button, "Close case"))
    expect site.status() == :closed
  })
}
