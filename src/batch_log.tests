import test_tabs { css }
import server/scenarios
import ./factory {
  capping, coater, february, fill_batch, march, open_case, open_factory, plan_with, press,
  proved_case, specks,
}
import ./main { play }

test "an operator logs batches, and the form keeps only the machine" with scenarios, test_tabs {
  play(() => {
    tab = open_factory().olga.open_tab("/batches")
    expect tab.is_visible("No batch has been logged yet.")
    fill_batch(tab, "B1", day: february(26), symptom: "Capping")
    tab.click("Log batch")
    tab.type("Batch number", "b1")
    tab.click("Log batch")
    expect tab.is_visible("B1 is already logged on Press.")

    tab.type("Batch number", "B2")
    tab.type("Note (optional)", "New punches")
    tab.set_network(:lost_reply(1))
    tab.click("Log batch")
    test_tabs.wait(20s)
    expect tab.texts(css("tbody td")) == [
      "B2", "Mar 1, 2027", "Press", "None", "olga", "New punches",
      "B1", "Feb 26, 2027", "Press", "Capping", "olga", "",
    ]
  })
}

test "the log is searched, filtered, sorted and paged" with scenarios {
  play(() => {
    site = open_factory()
    site.log("A7", february(9), [capping])
    site.log("C7", february(3), [capping, specks], coater)
    site.log("B1", february(5))
    expected: List<(Query, Text)> = [
      (Query {}, "A7 B1 C7"),
      (Query { sort: "-number" }, "C7 B1 A7"),
      (Query { search: "7" }, "A7 C7"),
      (Query {}.with_filter("machine", "{coater}", true), "C7"),
      (Query {}.with_filter("symptoms", "{capping}", true), "A7 C7"),
      (Query { page: 2, page_size: 2 }, "C7"),
    ]

    for (query, numbers) in expected {
      expect site.olga.send(Server.batch_log.page(query)).rows.map(row => row.number).join(" ")
        == numbers
    }
  })
}

test "a symptom that's retired after it was ticked doesn't make a clean batch"
    with scenarios, test_tabs {
  play(() => {
    site = proved_case()
    site.mia.send(site.closing())
    tab = site.olga.open_tab("/batches")
    fill_batch(tab, "B3", machine: "Coater", symptom: "Capping")
    site.mia.send(Server.lists.set_retired(capping, true))
    test_tabs.wait(3s)
    tab.click("Log batch")
    expect tab.texts(css("tbody .code")) == ["B2", "B1"]
    expect tab.is_visible("Capping has been retired. Ask a quality manager to restore it.")

    site.mia.send(Server.lists.set_retired(capping, false))
    test_tabs.wait(3s)
    tab.click("Log batch")
    expect tab.texts(css("tbody td"))[..4] == ["B3", "Mar 1, 2027", "Coater", "Capping"]
  })
}

test "a batch from the day of the fix doesn't become proof by being sent after midnight"
    with scenarios, test_tabs {
  play(() => {
    site = open_case()
    site.approve(plan_with("New punches", march(1)), 1)
    scenarios.wait(14h + 58m)
    tab = site.olga.open_tab("/batches")
    fill_batch(tab, "B1")
    expect tab.value("Date made") == "2027-03-01"
    test_tabs.wait(3m)
    tab.click("Log batch")
    expect site.status() == :proving

    tab.type("Date made", "2027-03-01")
    tab.click("Log batch")
    expect tab.texts(css("tbody td"))[..2] == ["B1", "Mar 1, 2027"]
    expect tab.value("Date made") == "2027-03-02"
  })
}

type Meanwhile = reload | midnight | another_batch | new_symptom | retired(Int)

test "a batch is logged as it was filled in, or not at all, whatever happens meanwhile"
    with scenarios, test_tabs {
  set_time_limit(2m)
  is_day_typed = each(false, true)
  meanwhile = each(
    Meanwhile.reload,
    :midnight,
    :another_batch,
    :new_symptom,
    :retired(press),
    :retired(coater),
    :retired(capping),
    :retired(specks),
  )

  play(() => {
    site = open_factory()
    scenarios.wait(14h + 58m)
    tab = site.olga.open_tab("/batches")
    fill_batch(tab, "B1", day: if is_day_typed { february(26) } else { none }, symptom: "Capping")

    match meanwhile {
      :reload => tab.reload()
      :midnight => test_tabs.wait(3m)
      :another_batch => site.log("Other", february(1))
      :new_symptom => _ = site.mia.send(Server.lists.add(:symptom, "Blisters"))
      :retired(id) => site.mia.send(Server.lists.set_retired(id, true))
    }

    test_tabs.wait(3s)
    tab.click("Log batch")
    saved = site.olga.send(Server.batch_log.page(Query { search: "B1" })).rows
    if meanwhile == :retired(press)
        or meanwhile == :retired(capping)
        or (meanwhile is :midnight and not is_day_typed) {
      expect saved.is_empty() and tab.value("Batch number") == "B1" and tab.is_checked("Capping")
    } else {
      expect saved.map(it => "{it.machine} {it.made_on} {it.symptoms.join(" ")}")
        == ["Press {if is_day_typed { february(26) } else { march(1) }} Capping"]
    }
  })
}

test "a form that nobody has begun follows the day and the lists" with scenarios, test_tabs {
  play(() => {
    site = open_factory()
    scenarios.wait(14h + 58m)
    tab = site.olga.open_tab("/batches")
    fill_batch(tab, "B1", symptom: "Capping")
    tab.click("Log batch")
    site.mia.send(Server.lists.set_retired(capping, true))
    test_tabs.wait(3m)
    expect tab.value("Date made") == "2027-03-02"
      and tab.texts(css(".checklist label")) == ["Specks"]
  })
}
