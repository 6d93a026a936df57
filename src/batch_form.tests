// The form for logging a batch. midnight.tests has what becomes of its day.
import test_tabs { BrowserTab, css, wait }
import time { Date }
import extra/data_table { Query }
import server/scenarios
import ./account { sign_in_by_form }
import ./batch_log
import ./factory {
  Factory, capping, coater, february, fill_batch, march, open_factory, press, proved_case, specks,
}
import ./lists
import ./main { play }

pub fn batch_fields(tab: BrowserTab) -> List<Text> {
  ["Batch number", "Made on machine", "Date made"].map(label => tab.value(label))
}

test "an operator logs batches, and the form keeps only the machine" with scenarios, test_tabs {
  play(() => {
    tab = open_factory().olga.open_tab("/batches")
    expect tab.is_visible("No batch has been logged yet.")
    fill_batch(tab, "B1", day: february(26), symptom: "Capping")
    tab.click("Log batch")
    tab.type("Batch number", "b1")
    tab.click("Log batch")
    expect tab.is_visible("B1 is already logged on Press.")

    tab.type("Batch number", "B2")
    tab.type("Note (optional)", "New punches")
    tab.set_network(:lost_reply(1))
    tab.click("Log batch")
    wait(20s)
    expect tab.texts(css("tbody td")) == [
      "B2", "Mar 1, 2027", "Press", "None", "olga", "New punches",
      "B1", "Feb 26, 2027", "Press", "Capping", "olga", "",
    ]
  })
}

test "a symptom that's retired after it was ticked doesn't make a clean batch"
    with scenarios, test_tabs {
  play(() => {
    site = proved_case()
    site.mia.send(site.closing())
    tab = site.olga.open_tab("/batches")
    fill_batch(tab, "B3", machine: "Coater", symptom: "Capping")
    site.mia.send(Server.lists.set_retired(capping, true))
    wait(3s)
    tab.click("Log batch")
    expect tab.texts(css("tbody .code")) == ["B2", "B1"]
    expect tab.is_visible("Capping has been retired. Ask a quality manager to restore it.")

    site.mia.send(Server.lists.set_retired(capping, false))
    wait(3s)
    tab.click("Log batch")
    expect tab.texts(css("tbody td"))[..4] == ["B3", "Mar 1, 2027", "Coater", "Capping"]
  })
}

// Sends a form that has B1, Press and Capping. It has to be saved with this day, or if there's
// none, be refused and keep what it has.
pub fn expect_logged_on(site: Factory, tab: BrowserTab, day: Date?) {
  tab.click("Log batch")
  saved = site.olga.send(Server.batch_log.page(Query { search: "B1" })).rows
  if day is some(made_on) {
    expect saved.map(it => "{it.machine} {it.made_on} {it.symptoms.join(" ")}")
      == ["Press {made_on} Capping"]
  } else {
    expect saved.is_empty() and tab.value("Batch number") == "B1" and tab.is_checked("Capping")
  }
}

type OthersChange = another_batch | new_symptom | retired(Int)

test "a batch is logged as it was filled in, or not at all, whatever others do meanwhile"
    with scenarios, test_tabs {
  set_time_limit(2m)
  typed = each(none, some(february(26)))
  change = each(
    OthersChange.another_batch,
    :new_symptom,
    :retired(press),
    :retired(coater),
    :retired(capping),
    :retired(specks),
  )

  play(() => {
    site = open_factory()
    tab = site.olga.open_tab("/batches")
    fill_batch(tab, "B1", day: typed, symptom: "Capping")
    match change {
      :another_batch => site.log("Other", february(1))
      :new_symptom => _ = site.mia.send(Server.lists.add(:symptom, "Blisters"))
      :retired(id) => site.mia.send(Server.lists.set_retired(id, true))
    }

    wait(3s)
    is_refused = change == :retired(press) or change == :retired(capping)
    expect_logged_on(site, tab, if is_refused { none } else { typed else march(1) })
  })
}

test "signing out erases a half-filled batch" with scenarios, test_tabs {
  is_elsewhere = each(false, true)
  play(() => {
    tab = open_factory().olga.open_tab("/batches")
    fill_batch(tab, "B1")
    if is_elsewhere { tab.click("Cases") }
    tab.click("Sign out")
    sign_in_by_form(tab, "olga", "a-password")
    tab.click("Batches")
    expect batch_fields(tab) == ["", "", "2027-03-01"]
  })
}

test "the last batch's machine is kept, whichever field the next is begun in"
    with scenarios, test_tabs {
  (label, text) =
    each(("Batch number", "B2"), ("Date made", "2027-02-26"), ("Note (optional)", "Late"))
  play(() => {
    tab = open_factory().olga.open_tab("/batches")
    fill_batch(tab, "B1")
    tab.click("Log batch")
    tab.type(label, text)
    wait(1m)
    tab.reload()
    wait(3s)
    expect tab.value(label) == text and tab.value("Made on machine") == "{press}"
  })
}
