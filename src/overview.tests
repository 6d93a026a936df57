// The overview: its counts and flags, each person's work, and each machine's run.
import test_tabs { css }
import server/scenarios
import ./account { signed_in }
import ./factory {
  capping, coater, february, open_factory, opening, plan_with, press, proved_case, specks,
}
import ./main { play }

test "the overview counts the cases, and gives each person their own work"
    with scenarios, test_tabs {
  play(() => {
    site = proved_case()
    site.mia.send(site.closing())
    site.log("B3", february(20), [capping])
    site.approve(plan_with("New filter", february(1)), 3, site.ian.send(opening(press, specks)))
    _ = site.mia.send(site.writing(plan_with("Her own"), site.ian.send(opening(coater, capping))))
    _ = site.ian.send(opening(coater, specks))

    (olga, ian, mia) = (site.olga.open_tab("/"), site.ian.open_tab("/"), site.mia.open_tab("/"))
    expect olga.texts(css(".stats dd")) == ["3", "1", "0", "1", "1"]
    expect olga.texts(css(".flag strong")) == ["Capping on Press came back on Feb 20, 2027"]
    expect olga.texts(css("#others .badge"))
      == ["Investigating", "Awaiting approval", "Ready to close"]
    expect olga.count(css("#mine")) == 0 and olga.count(css("#unattended")) == 0
    expect ian.texts(css("#mine a")) == ["Specks on Coater"]
    expect mia.texts(css("#mine a, #mine .meter span")) == ["Specks on Press", "3 of 3"]
    expect mia.texts(css("#others a")) == ["Specks on Coater", "Capping on Coater"]

    _ = site.ian.send(site.writing(plan_with("Follow it up"), site.ian.send(opening())))
    mia.reload()
    expect mia.texts(css(".stats dd")) == ["4", "2", "0", "1", "0"] and mia.count(css(".flag")) == 0
    expect mia.texts(css("#mine a")) == ["Capping on Press", "Specks on Press"]
  })
}

test "a machine's run is the last 30 batches that it made" with scenarios, test_tabs {
  play(() => {
    site = open_factory()
    site.log("latest", february(20), [capping, specks])
    site.log("faulty", february(2), [capping])
    for i in 0..28 { site.log("B{i}", february(10)) }
    site.log("too old", february(1), [specks])
    site.log("voided", february(21), [specks], coater)
    site.mia.send(site.voiding(32))

    tab = site.ian.open_tab("/")
    expect tab.texts(css(".run a, .run small"))
      == ["Coater", "No batches yet", "Press", "28 of 30 clean"]
    expect tab.count(css(".bars span")) == 30 and tab.count(css(".bars .faulty")) == 2
    expect tab.attribute(css(".bars span:last-child"), "data-tip")
      == "latest, Feb 20, 2027: Capping, Specks"
    expect tab.texts(css("#unattended small"))
      == ["Seen in 2 recent batches", "Seen in 1 recent batch"]

    tab.click(css(".run a", text: "Coater"))
    expect tab.texts(css("tbody .code")) == ["voided"]
    tab.back()
    tab.click("Open a case for Specks on Press")
    expect (tab.value("Machine"), tab.value("Symptom")) == ("{press}", "{specks}")
  })
}

test "a new factory is told where to begin" with scenarios, test_tabs {
  play(() => {
    tab = signed_in("admin").open_tab("/")
    tab.click("Set up the lists")
    expect tab.is_visible("There are no machines yet.")
  })
}
