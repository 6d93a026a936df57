import server/scenarios
import ./factory { capping, coater, february, open_factory, specks }
import ./main { play }

test "the log is searched, filtered, sorted and paged" with scenarios {
  play(() => {
    site = open_factory()
    site.log("A7", february(9), [capping])
    site.log("C7", february(3), [capping, specks], coater)
    site.log("B1", february(5))
    expected: List<(Query, Text)> = [
      (Query {}, "A7 B1 C7"),
      (Query { sort: "-number" }, "C7 B1 A7"),
      (Query { search: "7" }, "A7 C7"),
      (Query {}.with_filter("machine", "{coater}", true), "C7"),
      (Query {}.with_filter("symptoms", "{capping}", true), "A7 C7"),
      (Query { page: 2, page_size: 2 }, "C7"),
    ]

    for (query, numbers) in expected {
      expect site.olga.send(Server.batch_log.page(query)).rows.map(row => row.number).join(" ")
        == numbers
    }
  })
}
