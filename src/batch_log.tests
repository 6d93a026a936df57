import test_tabs { css, role, wait }
import server/scenarios
import ./factory { capping, coater, february, fill_batch, open_factory, specks }
import ./main { play }

test "the log is searched, filtered, sorted and paged" with scenarios {
  play(() => {
    site = open_factory()
    site.log("A7", february(9), [capping])
    site.log("C7", february(3), [capping, specks], coater)
    site.log("B1", february(5))
    expected: List<(Query, Text)> = [
      (Query {}, "A7 B1 C7"),
      (Query { sort: "-number" }, "C7 B1 A7"),
      (Query { search: "7" }, "A7 C7"),
      (Query {}.with_filter("machine", "{coater}", true), "C7"),
      (Query {}.with_filter("symptoms", "{capping}", true), "A7 C7"),
      (Query { page: 2, page_size: 2 }, "C7"),
    ]

    for (query, numbers) in expected {
      expect site.olga.send(Server.batch_log.page(query)).rows.map(row => row.number).join(" ")
        == numbers
    }
  })
}

test "the search reads numbers and notes, and lasts through a reload" with scenarios, test_tabs {
  play(() => {
    (tab, numbers) = (open_factory().olga.open_tab("/batches"), css("tbody .code"))
    fill_batch(tab, "B2")
    tab.type("Note (optional)", "New punches")
    tab.click("Log batch")
    fill_batch(tab, "B10")
    tab.click("Log batch")

    search = css("input[type=search]")
    tab.type(search, "PUNCHES")
    wait(2s)
    expect tab.texts(numbers) == ["B2"]
    tab.reload()
    expect tab.texts(numbers) == ["B2"] and tab.value(search) == "PUNCHES"
    tab.type(search, "Press")
    wait(2s)
    expect tab.count(numbers) == 0

    tab.type(search, "")
    wait(2s)
    tab.click(role(:button, "Batch"))
    wait(2s)
    expect tab.address() == "/batches?sort=number" and tab.texts(numbers) == ["B10", "B2"]
  })
}
