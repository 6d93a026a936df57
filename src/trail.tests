// What a case's screen shows of its proof, and closing it from there.
import test_tabs { css, role, wait }
import server/scenarios
import ./factory {
  Factory, capping, coater, february, open_case, plan_with, proved_case, recurred_case, specks,
}
import ./main { play }

test "the count, the tiles and the table show a run that was reset" with scenarios, test_tabs {
  play(() => {
    site = open_case()
    site.approve(plan_with("New punches", february(10)), 5)
    site.log("E", february(16), [specks])
    site.log("before", february(9), [capping])
    site.log("A", february(11))
    site.log("B", february(13), [capping])
    site.log("C", february(13))
    site.log("D", february(14))
    site.log("elsewhere", february(20), [capping], coater)
    site.mia.send(site.keeping(5))

    tab = site.mia.open_tab("/cases/1")
    expect tab.texts(css("#lead-up a")) == ["before, Feb 9, 2027"]
    expect tab.texts(css(".tally > *")) == ["2 of 5", "trouble-free", "1 recurrence"]
    expect tab.texts(css("tbody .code")) == ["E", "D", "C", "B", "A"]
    expect tab.texts(css("tbody .status"))
      == ["Counts", "Counts", "Lost to a reset", "Recurrence", "Lost to a reset"]
    tiles = ["is-counts", "is-recurrence", "is-discounted", "to-come"]
    expect tiles.map(kind => tab.count(css(".tile.{kind}"))) == [2, 1, 2, 3]
    expect tab.is_visible("3 trouble-free batches to go on Press.")
      and not tab.is_visible("Close case…")

    tab.visit("/cases")
    expect tab.texts(css(".meter span")) == ["2 of 5"]
    expect tab.attribute(css("progress"), "max") == "5"
    expect tab.attribute(css("progress"), "value") == "2"
  })
}

test "a manager watches the last batch come in, and closes the case" with scenarios, test_tabs {
  play(() => {
    site = open_case()
    site.approve(plan_with("New punches", february(10)), 1)
    tab = site.mia.open_tab("/cases/1")
    site.log("B1", february(11))
    wait(2s)
    expect not site.ian.open_tab("/cases/1").is_visible("Close case…")
    tab.click("Close case…")
    tab.click(role(:button, "Close case"))
    site.log("B2", february(12))
    wait(2s)
    expect tab.is_visible("The fix has held") and tab.texts(css("tbody .code")) == ["B1"]
    expect tab.texts(css(".tally strong")) == ["1 of 1"]
    expect tab.is_visible("Proved by 1 trouble-free batch")
    expect tab.is_visible("1 trouble-free batch proved it, and the symptom hasn't come back.")
  })
}

test "a recurrence withdraws the question of whether to close" with scenarios, test_tabs {
  play(() => {
    site = proved_case()
    tab = site.mia.open_tab("/cases/1")
    tab.click("Close case…")
    expect tab.is_visible("Close CA-001?")
    site.log("B3", february(20), [capping])
    wait(2s)
    expect tab.is_visible("This page changed before you could answer “Close CA-001?”")
    expect site.status() == :needs_assessment and tab.texts(css(".tally strong")) == ["0 of 2"]
  })
}

test "a recurrence stops a close that's already on its way" with scenarios, test_tabs {
  play(() => {
    site = proved_case()
    tab = site.mia.open_tab("/cases/1")
    tab.click("Close case…")
    tab.set_network(:late_request(5s), only: "closing")
    tab.click(role(:button, "Close case"))
    site.log("B3", february(20), [capping])
    wait(6s)
    expect tab.has_text(css("body"), "The symptom has come back since you opened this screen.")
    expect site.standing() == (:needs_assessment, 0, 2)
  })
}

test "an approver is warned if the fix has already failed" with scenarios, test_tabs {
  play(() => {
    site = open_case()
    _ = site.ian.send(site.writing(plan_with("New punches", february(10))))
    site.log("B1", february(11), [capping])
    expect site.mia.open_tab("/cases/1")
      .is_visible("The symptom has been seen again since the day of this fix.")
  })
}

test "a long run is cut short on the screen, but not in the count" with scenarios, test_tabs {
  play(() => {
    site = open_case()
    site.approve(plan_with("New punches", february(10)), 500)
    for day in 1..=10 { site.log("F{day}", february(day), [capping]) }
    for i in 0..42 { site.log("B{i}", february(11)) }
    tab = site.olga.open_tab("/cases/1")
    expect tab.texts(css(".tally strong, .strip small"))
      == ["42 of 500", "2 earlier", "and 418 more"]
    expect tab.count(css(".tile")) == 80
    expect tab.texts(css("#lead-up a"))[0] == "F10, Feb 10, 2027"
      and tab.is_visible("and 2 earlier")
  })
}

fn verdicts(site: Factory) -> List<Text> {
  site.file().trail.map(mark => "{mark.batch.number} {mark.verdict.name}")
}

test "voiding an old recurrence leaves a closed case with the batches that it was closed on"
    with scenarios {
  play(() => {
    site = recurred_case()
    site.mia.send(site.keeping())
    site.mia.send(site.closing())
    expect verdicts(site) == ["A discounted", "BAD recurrence", "C counts", "D counts"]
    site.mia.send(site.voiding(2))
    expect verdicts(site) == ["C counts", "D counts"]
    site.mia.send(site.voiding(4))
    expect verdicts(site) == ["A counts", "C counts", "D lapsed"] and site.status() == :closed
  })
}

test "a case that closed after a recurrence says so, until that's voided"
    with scenarios, test_tabs {
  play(() => {
    site = recurred_case()
    site.mia.send(site.keeping())
    site.mia.send(site.closing())
    tab = site.olga.open_tab("/cases/1")
    expect tab.texts(css(".words p")) == [
      "2 trouble-free batches proved it, after 1 recurrence. The symptom hasn't been seen since.",
    ]

    site.mia.send(site.voiding(2))
    wait(2s)
    expect tab.texts(css(".words p"))
      == ["2 trouble-free batches proved it, and the symptom hasn't come back."]
    expect tab.texts(css("#voided h2")) == ["1 voided recurrence"]
  })
}

test "a closed case's summary has just the recurrences that aren't voided, as its tally does"
    with scenarios, test_tabs {
  set_time_limit(2m)
  (faulty, voided) = (each(0..=3), each(0..=1))
  play(() => {
    site = open_case()
    site.approve(plan_with("New punches", february(10)), 2)
    for n in 0..faulty + voided { site.log("BAD{n}", february(11), [capping]) }
    site.log("day of the fix", february(10), [capping])
    site.log("A", february(12), [specks])
    site.log("B", february(13))
    if faulty + voided > 0 { site.mia.send(site.keeping()) }
    for id in 1..=voided { site.mia.send(site.voiding(id)) }
    site.mia.send(site.closing())

    tab = site.olga.open_tab("/cases/1")
    counted = ["", "1 recurrence", "2 recurrences", "3 recurrences"][faulty]
    ending = if faulty == 0 {
      "and the symptom hasn't come back."
    } else {
      "after {counted}. The symptom hasn't been seen since."
    }

    expect tab.texts(css(".tally .badge")).join("") == counted
    expect tab.texts(css(".words p")) == ["2 trouble-free batches proved it, {ending}"]
  })
}
