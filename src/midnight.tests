// Midnight never gives a batch or a fix that someone has begun a day that they didn't choose.
import test_tabs { BrowserTab, css, wait }
import time { Date }
import extra/data_table { Query }
import server/scenarios { TestClient }
import ./batch_form { batch_fields, expect_logged_on }
import ./batch_log
import ./batches
import ./factory {
  Factory, capping, february, fill_batch, march, open_case, open_factory, plan_with,
}
import ./lists
import ./main { play }

// It's 23:50 on 1 March. The fix was made today, and is approved for 1.
fn fixed_tonight() -> Factory {
  site = open_case()
  site.approve(plan_with("New punches", march(1)), 1)
  scenarios.wait(14h + 50m)
  site
}

test "a batch from the day of the fix doesn't become proof by being sent after midnight"
    with scenarios, test_tabs {
  play(() => {
    site = fixed_tonight()
    scenarios.wait(8m)
    tab = site.olga.open_tab("/batches")
    fill_batch(tab, "B1")
    expect tab.value("Date made") == "2027-03-01"
    wait(3m)
    tab.click("Log batch")
    expect site.status() == :proving

    tab.type("Date made", "2027-03-01")
    tab.click("Log batch")
    expect tab.texts(css("tbody td"))[..2] == ["B1", "Mar 1, 2027"]
    expect tab.value("Date made") == "2027-03-02"
  })
}

test "a half-filled batch from the day of the fix doesn't come back after midnight as proof"
    with scenarios, test_tabs {
  (is_reloaded, is_day_typed) = (each(true, false), each(false, true))
  play(() => {
    site = fixed_tonight()
    scenarios.wait(8m)
    tab = site.olga.open_tab("/batches")
    fill_batch(tab, "B1", day: if is_day_typed { march(1) } else { none })
    if not is_reloaded { tab.click("Cases") }
    wait(3m)
    if is_reloaded { tab.reload() } else { tab.back() }
    wait(3s)
    tab.click("Log batch")
    expect site.standing() == (:proving, 0, 1)
    if is_day_typed {
      expect site.file().guide.before.batches == 1
    } else {
      expect batch_fields(tab) == ["B1", "1", ""] and tab.is_visible("This is required.")
    }
  })
}

test "a form that nobody has begun follows the day and the lists" with scenarios, test_tabs {
  play(() => {
    site = open_factory()
    scenarios.wait(14h + 58m)
    tab = site.olga.open_tab("/batches")
    fill_batch(tab, "B1", symptom: "Capping")
    tab.click("Log batch")
    site.mia.send(Server.lists.set_retired(capping, true))
    wait(3m)
    expect tab.value("Date made") == "2027-03-02"
      and tab.texts(css(".checklist label")) == ["Specks"]
  })
}

test "a batch that's begun after midnight has the new day" with scenarios, test_tabs {
  play(() => {
    site = fixed_tonight()
    tab = site.olga.open_tab("/batches")
    fill_batch(tab, "B1")
    tab.click("Log batch")
    wait(15m)
    tab.type("Batch number", "B2")
    expect batch_fields(tab) == ["B2", "1", "2027-03-02"]
    tab.click("Log batch")
    expect site.standing() == (:ready, 1, 1)
  })
}

test "a half-filled batch that's reloaded before midnight is as it was" with scenarios, test_tabs {
  is_second = each(false, true)
  play(() => {
    tab = fixed_tonight().olga.open_tab("/batches")
    fill_batch(tab, "B1")
    if is_second {
      tab.click("Log batch")
      tab.type("Batch number", "B2")
    }

    wait(1m)
    tab.reload()
    wait(3s)
    expect batch_fields(tab) == [if is_second { "B2" } else { "B1" }, "1", "2027-03-01"]
  })
}

// It's 23:58 on 1 March. The plan was approved today, for 1, with no day for the fix.
fn awaiting_fix() -> Factory {
  site = open_case()
  site.approve(plan_with("New punches"), 1)
  scenarios.wait(14h + 58m)
  site
}

test "a fix that's recorded just after midnight doesn't hide the next day's recurrence"
    with scenarios, test_tabs {
  play(() => {
    site = awaiting_fix()
    tab = site.ian.open_tab("/cases/1")
    expect tab.value("Fix made on") == "2027-03-01"
    wait(3m)
    tab.click("Record the fix")
    expect site.status() == :awaiting_fix and tab.is_visible("This is required.")
    expect site.mia.open_tab("/cases/1").value("Fix made on") == "2027-03-02"

    tab.type("Fix made on", "2027-03-01")
    tab.click("Record the fix")
    site.log("BAD", march(2), [capping])
    expect site.status() == :needs_assessment
  })
}

// ## Anything that someone may do with a form, in any order

type Interruption = midnight | reload | back | link | new_tab

fn interrupt(edit tab: BrowserTab, user: TestClient, interruption: Interruption) {
  address = tab.address()
  match interruption {
    :midnight => scenarios.move_clock(23h + 50m)
    :reload => tab.reload()
    :back | :link => {
      tab.click("Cases")
      if interruption is :back { tab.back() } else { tab.visit(address) }
    }
    :new_tab => {
      tab.close()
      tab = user.open_tab(address)
    }
  }

  wait(3s)
}

test "a batch is logged as it was filled in, or not at all, whatever interrupts it"
    with scenarios, test_tabs {
  set_time_limit(2m)
  (typed, then) = (each(none, some(february(26))), each(Interruption.all))
  is_overnight = each(true, false)
  play(() => {
    site = open_factory()
    scenarios.wait(14h + 58m)
    var tab = site.olga.open_tab("/batches")
    fill_batch(tab, "B1", day: typed, symptom: "Capping")
    if is_overnight { wait(3m) }
    interrupt(edit tab, site.olga, then)

    is_in_doubt = typed is none and (is_overnight or then is :midnight)
    expect_logged_on(site, tab, if is_in_doubt { none } else { typed else march(1) })
  })
}

type DayEntry = today | earlier | blank

fn DayEntry.text(self, today: Date) -> Text {
  match self {
    :today => "{today}"
    :earlier => "2027-02-27"
    :blank => ""
  }
}

type BatchStep = number | machine | symptom | note | day(DayEntry) | log | meanwhile(Interruption)
type BatchSteps = List<BatchStep> where 6 <= it.size <= 12

test "a batch that's begun has the day that it had, or none, and any other suggests today" (
  steps: BatchSteps,
) with scenarios, test_tabs {
  set_time_limit(5m)
  play(() => {
    site = open_factory()
    var tab = site.olga.open_tab("/batches"), begun_on: Date? = none, typed: Text? = none

    // By chance alone, few forms would be come back to after a midnight.
    for at, step in steps + [:meanwhile(:midnight), :meanwhile(:reload)] {
      (before, shown) = (site.olga.send(Server.batches.today()), tab.value("Date made"))
      if step is not :meanwhile(_) { begun_on = begun_on else before }
      match step {
        :number => tab.type("Batch number", "N{at}")
        :machine => tab.type("Made on machine", "Coater")
        :symptom => tab.click("Capping")
        :note => tab.type("Note (optional)", "Note {at}")
        :day(entry) => {
          typed = entry.text(before)
          tab.type("Date made", entry.text(before))
        }
        :log => {
          fill_batch(tab, "B{at}.")
          tab.click("Log batch")
          saved = site.olga.send(Server.batch_log.page(Query { search: "B{at}." })).rows
          expect saved.map(it => "{it.made_on}").join("") == shown
          if not saved.is_empty() { (begun_on, typed) = (none, none) }
        }
        :meanwhile(interruption) => {
          number = tab.value("Batch number")
          interrupt(edit tab, site.olga, interruption)
          expect tab.value("Batch number") == number
        }
      }

      today = site.olga.send(Server.batches.today())
      suggested = if (begun_on else today) == today { "{today}" } else { "" }
      expect tab.value("Date made") == (typed else suggested)
    }
  })
}

test "a fix has the day that was typed or first shown, or none, and a new screen suggests today"
    with scenarios, test_tabs {
  set_time_limit(5m)
  (entry, then) = (each(none, some(DayEntry.today), some(:blank)), each(Interruption.all))
  is_overnight = each(true, false)
  play(() => {
    site = awaiting_fix()
    var tab = site.ian.open_tab("/cases/1")
    typed = entry.map(it => it.text(march(1)))
    if typed is some(text) { tab.type("Fix made on", text) }
    if is_overnight { wait(3m) }
    interrupt(edit tab, site.ian, then)

    suggested = if then is :midnight { "" } else { "{march(if is_overnight { 2 } else { 1 })}" }
    expect tab.value("Fix made on") == (typed else suggested)
    tab.click("Record the fix")
    expect site.file().plan?.fixed_on == Date.parse(typed else suggested)
  })
}

// ## Discarding a draft, or taking it to another tab

// It's 23:58 on 1 March, and Olga has typed B1, chosen Press and ticked Capping.
fn half_filled() -> (Factory, BrowserTab) {
  site = open_factory()
  scenarios.wait(14h + 58m)
  tab = site.olga.open_tab("/batches")
  fill_batch(tab, "B1", symptom: "Capping")
  (site, tab)
}

test "a batch that's discarded after midnight leaves a new form" with scenarios, test_tabs {
  play(() => {
    (_, tab) = half_filled()
    wait(3m)
    tab.reload()
    tab.click("Discard")
    tab.reload()
    wait(3s)
    expect batch_fields(tab) == ["", "", "2027-03-02"] and not tab.is_checked("Capping")
  })
}

test "a batch that's continued in a second tab has its day only until midnight"
    with scenarios, test_tabs {
  is_overnight = each(false, true)
  play(() => {
    (site, first) = half_filled()
    wait(if is_overnight { 3m } else { 3s })
    second = site.olga.open_tab("/batches")
    expect batch_fields(second) == ["", "", "{march(if is_overnight { 2 } else { 1 })}"]
    expect not second.is_checked("Capping")

    second.click("Continue here")
    wait(3s)
    expect batch_fields(second) == ["B1", "1", if is_overnight { "" } else { "2027-03-01" }]
    expect second.is_checked("Capping") and first.value("Batch number") == ""
  })
}
