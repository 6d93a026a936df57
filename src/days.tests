import calls { Edit, Seen }
import test_tabs { css, role }
import time { Date }
import server/scenarios
import ./account { signed_in }
import ./batches { NewBatch }
import ./factory { fill_batch, logging, march, open_case, plan_with, press, proved_case, refusal }
import ./main { play, play_in_zone }
import ./plans
import ./case_file

fn date(text: Str) -> Date { Date.parse(text) else panic("no such day") }

test "a batch from over 30 days ago is only logged once its day is confirmed"
    with scenarios, test_tabs {
  play(() => {
    tab = proved_case().olga.open_tab("/batches")
    for (number, made_on) in [("30 days", "2027-01-30"), ("31 days", "2027-01-29")] {
      fill_batch(tab, number, day: date(made_on))
      tab.click("Log batch")
      expect tab.texts(css("tbody .code")) == ["B2", "B1", "30 days"]
    }

    expect tab.has_text(role(:dialog), "Jan 29, 2027")
    expect tab.has_text(role(:dialog), "That day was 31 days ago.")
    tab.click("Yes, that's the day")
    expect tab.texts(css("tbody .code")) == ["B2", "B1", "30 days", "31 days"]
    expect tab.value("Batch number") == ""
  })
}

test "a recurrence with last year's date is corrected, and resets the count"
    with scenarios, test_tabs {
  play(() => {
    site = proved_case()
    tab = site.olga.open_tab("/batches")
    fill_batch(tab, "BAD", day: date("2026-02-20"), symptom: "Capping")
    tab.click("Log batch")
    expect tab.texts(css("tbody .code")) == ["B2", "B1"]
    expect tab.has_text(role(:dialog), "That day was 374 days ago.")
    tab.click("Change the day")
    expect tab.value("Batch number") == "BAD" and tab.is_checked("Capping")
    expect tab.value("Date made") == "2026-02-20"

    tab.type("Date made", "2027-02-20")
    tab.click("Log batch")
    expect tab.texts(css("tbody .code")) == ["BAD", "B2", "B1"]
    expect site.file().row.progress.count == 0
  })
}

test "a call with an old day and no confirmation saves nothing" with scenarios {
  play(() => {
    site = proved_case()
    expect refusal(site.olga, logging("C", date("0027-02-20"))) == "That day was 730,494 days ago."
    expect site.olga.send(logging("C", date("2027-02-20"))) == 3
  })
}

test "a fix is only moved to an old day once that's confirmed, and isn't asked about again"
    with scenarios, test_tabs {
  play(() => {
    site = proved_case()
    (approved, tab) = (site.file(), site.ian.open_tab("/cases/1"))
    tab.click("Revise the plan")
    tab.type("Day the fix was made", "2026-02-10")
    tab.click("Submit for approval")
    expect site.file() == approved
    expect tab.has_text(role(:dialog), "That day was 384 days ago.")
    tab.click("Change the day")
    expect site.file() == approved and tab.value("Day the fix was made") == "2026-02-10"

    tab.click("Submit for approval")
    tab.click("Yes, that's the day")
    expect site.status() == :awaiting_approval
    expect site.file().plan == plan_with("New punches", date("2026-02-10"))

    tab.click("Revise the plan")
    tab.type("Cause", "Rust")
    tab.click("Submit for approval")
    expect site.file().plan?.cause == "Rust" and site.file().plan?.fixed_on == date("2026-02-10")
  })
}

test "confirming a day doesn't save over a plan that was rewritten meanwhile"
    with scenarios, test_tabs {
  play(() => {
    site = proved_case()
    tab = site.ian.open_tab("/cases/1")
    tab.click("Revise the plan")
    tab.type("Day the fix was made", "2026-02-10")
    tab.click("Submit for approval")
    rewritten = plan_with("New dies", date("2027-02-20"))
    _ = site.mia.send(site.writing(rewritten))
    test_tabs.wait(2s)
    tab.click("Yes, that's the day")
    expect site.file().plan == rewritten and tab.value("Day the fix was made") == "2026-02-10"
  })
}

test "a fix that's recorded over 30 days late has its day confirmed, and not by Enter alone"
    with scenarios, test_tabs {
  play(() => {
    site = open_case()
    site.approve(plan_with("New punches"), 2)
    scenarios.move_clock(scenarios.day * 40)
    tab = signed_in("ian").open_tab("/cases/1")
    tab.type("Fix made on", "2027-03-02")
    tab.press_in("Fix made on", "enter")
    expect tab.has_text(role(:dialog), "That day was 39 days ago.")
    test_tabs.wait(1s)
    tab.press("enter")
    expect tab.value("Fix made on") == "2027-03-02"

    tab.click("Record the fix")
    tab.click("Yes, that's the day")
    expect tab.texts(css(".facts dd"))[3] == "Mar 2, 2027"
  })
}

type Way = batch | plan | fix

test "each call takes a day from over 30 days ago only with that very day confirmed"
    with scenarios {
  set_time_limit(2m)
  (way, days_ago) = (each(Way.all), each(30, 31))
  play_in_zone("JST-9", () => {
    site = open_case()
    site.approve(plan_with("New punches"), 2)
    scenarios.move_clock(scenarios.day * 40 + 7h)  // It's then a day later in Japan than in UTC.
    ian = signed_in("ian")
    day = date("2027-04-11").plus_days(-days_ago) else panic("no such day")
    before = ian.send(Server.case_file.get(1))
    new = NewBatch { number: "B1", machine_id: press, made_on: day, symptom_ids: Set(), note: "" }
    for confirmed in [none, some(march(1)), some(day)] {
      why = match way {
        :batch => refusal(ian, Server.batches.log(new, confirmed))
        :plan => refusal(
          ian,
          Server.plans.write(
            1,
            Edit.of(before.plan, some(plan_with("New punches", day))),
            confirmed,
          ),
        )
        :fix => refusal(ian, Server.plans.record_fix(Seen.of(before.review), day, confirmed))
      }

      if days_ago == 30 or confirmed == day {
        expect why == ""
        return
      }

      expect why == "That day was 31 days ago."
    }
  })
}
