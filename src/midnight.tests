// Midnight never gives a batch or a fix that someone has begun a day that they didn't choose.
import test_tabs { BrowserTab, wait }
import server/scenarios
import ./factory { Factory, march, open_case, plan_with }
import ./main { play }

// It's 23:50 on 1 March. The fix was made today, and is approved for 1.
fn fixed_tonight() -> Factory {
  site = open_case()
  site.approve(plan_with("New punches", march(1)), 1)
  scenarios.wait(14h + 50m)
  site
}

fn begin_batch(tab: BrowserTab, number: Str) {
  tab.type("Batch number", number)
  tab.type("Made on machine", "Press")
}

fn batch_fields(tab: BrowserTab) -> List<Text> {
  ["Batch number", "Made on machine", "Date made"].map(label => tab.value(label))
}

test "a half-filled batch from the day of the fix doesn't come back after midnight as proof"
    with scenarios, test_tabs {
  (is_reloaded, is_day_typed) = (each(true, false), each(false, true))
  play(() => {
    site = fixed_tonight()
    scenarios.wait(8m)
    tab = site.olga.open_tab("/batches")
    begin_batch(tab, "B1")
    if is_day_typed { tab.type("Date made", "2027-03-01") }
    if not is_reloaded { tab.click("Cases") }
    wait(3m)
    if is_reloaded { tab.reload() } else { tab.back() }
    wait(3s)
    tab.click("Log batch")
    expect site.standing() == (:proving, 0, 1)
    if is_day_typed {
      expect site.file().guide.before.batches == 1
    } else {
      expect batch_fields(tab) == ["B1", "1", ""] and tab.is_visible("This is required.")
    }
  })
}

test "a batch that's begun after midnight has the new day" with scenarios, test_tabs {
  play(() => {
    site = fixed_tonight()
    tab = site.olga.open_tab("/batches")
    begin_batch(tab, "B1")
    tab.click("Log batch")
    wait(15m)
    tab.type("Batch number", "B2")
    expect batch_fields(tab) == ["B2", "1", "2027-03-02"]
    tab.click("Log batch")
    expect site.standing() == (:ready, 1, 1)
  })
}

test "a half-filled batch that's reloaded before midnight is as it was" with scenarios, test_tabs {
  is_second = each(false, true)
  play(() => {
    tab = fixed_tonight().olga.open_tab("/batches")
    begin_batch(tab, "B1")
    if is_second {
      tab.click("Log batch")
      tab.type("Batch number", "B2")
    }

    wait(1m)
    tab.reload()
    wait(3s)
    expect batch_fields(tab) == [if is_second { "B2" } else { "B1" }, "1", "2027-03-01"]
  })
}
