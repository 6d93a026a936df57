// What happens to a case after it's closed.
import test_tabs { css }
import server/scenarios
import ./corrections
import ./factory {
  capping, coater, february, logging, opening, plan_with, proved_case, race, refusal, specks,
}
import ./main { play }
import ./cases

test "a closed case is flagged only by its own symptom, on its machine, since its fix"
    with scenarios {
  play(() => {
    site = proved_case()
    site.log("known at the time", february(11), [capping])
    site.mia.send(site.keeping())
    site.mia.send(site.closing())
    site.log("other symptom", february(20), [specks])
    site.log("other machine", february(20), [capping], coater)
    site.log("before the fix", february(9), [capping])
    expect site.status() == :closed

    site.log("again", february(21), [capping])
    expect site.status() == :came_back
    site.mia.send(site.voiding(7))
    expect site.status() == :closed

    // The lab finds the symptom in a batch that was part of the proof.
    site.olga.send(Server.corrections.add_symptom(1, capping))
    expect site.status() == :came_back
  })
}

test "a close that races a recurrence is either refused or flagged" with scenarios {
  play(() => {
    site = proved_case()
    race(site.mia, site.closing(), site.olga, logging("B3", february(20), [capping]), outcome => {
      expect outcome.went_through(1)
      if outcome.went_through(0) {
        expect site.status() == :came_back
      } else {
        expect outcome.refusal().message.starts_with("The symptom has come back")
          and site.standing() == (:needs_assessment, 0, 2)
      }
    })
  })
}

test "a closed case is flagged while voided batches leave it short" with scenarios, test_tabs {
  play(() => {
    site = proved_case()
    site.mia.send(site.closing())
    site.olga.send(site.voiding(1))
    tab = site.olga.open_tab("/cases/1")
    expect tab.is_visible("Proof voided")
      and tab.texts(css("tbody .status")) == ["Counts", "No longer counts"]
    expect tab.texts(css(".tally strong")) == ["1 of 2"]
    expect site.ian.open_tab("/").texts(css(".flag strong"))
      == ["Capping on Press has lost part of its proof"]
    site.log("B1", february(14))
    tab.reload()
    expect tab.is_visible("The fix has held") and tab.texts(css(".tally strong")) == ["2 of 2"]
    expect tab.texts(css("tbody .status")) == ["Counts", "Counts", "No longer counts"]
  })
}

test "a case that has come back leads to a follow-up, and links to it" with scenarios, test_tabs {
  play(() => {
    site = proved_case()
    site.mia.send(site.closing())
    site.log("B4", february(25), [capping])
    site.log("B3", february(21), [capping])
    tab = site.ian.open_tab("/cases/1")
    expect tab.texts(css(".words > *"))
      == ["The symptom has come back", "It was last seen in a batch made on Feb 25, 2027."]
    expect tab.texts(css(".tally > *")) == ["0 of 2", "trouble-free", "2 recurrences"]
    expect tab.count(css(".tile.to-come")) == 0
    expect tab.texts(css("tbody .status"))
      == ["Recurrence", "Recurrence", "No longer counts", "No longer counts"]
    tab.click("Open a follow-up case")
    tab.type("What was seen?", "Capping again")
    tab.click("Open case")
    expect tab.texts(css("h1, #standing .code")) == ["Capping on Press", "CA-002"]
    tab.click("Follows CA-001")
    expect tab.is_visible("Came back") and tab.is_visible("Followed up in CA-002")

    site.mia.send(Server.cases.cancel(site.seen(2), "Opened too soon"))
    tab.reload()
    expect tab.is_visible("Open a follow-up case")
  })
}

test "in a chain of follow-ups, each case links to its neighbors" with scenarios {
  play(() => {
    site = proved_case()
    site.mia.send(site.closing())
    site.log("B3", february(14), [capping])
    site.approve(
      plan_with("New dies", february(15)),
      1,
      site.ian.send(opening()),
      reason: "A short campaign",
    )
    site.log("B4", february(16))
    site.mia.send(site.closing(2))
    expect (site.status(1), site.status(2)) == (:came_back, :closed)

    site.log("B5", february(17), [capping])
    files = [1, 2, site.ian.send(opening())].map(number => site.file(number))
    expect files.map(it => it.follows) == [none, some(1), some(2)]
    expect files.map(it => it.row.follow_up) == [some(2), some(3), none]
  })
}
