import tasks
import server/scenarios { kill, start }
import ./factory { capping, coater, february, open_case, plan_with, proved_case, refusal, specks }
import ./main { play }
import ./corrections

test "a case closes only with an approval, a fix and enough proof" with scenarios {
  play(() => {
    site = open_case()
    expect refusal(site.mia, site.closing()) == "The plan hasn't been approved."
    site.approve(plan_with("New punches"), 2)
    expect refusal(site.mia, site.closing()) == "The fix hasn't been recorded."

    site.approve(plan_with("New punches", february(10)), 2)
    site.log("same day", february(10))
    site.log("elsewhere", february(11), [], coater)
    site.log("first", february(11))
    expect refusal(site.mia, site.closing()) == "The proof isn't in yet. The count is 1 of 2."

    site.log("second", february(12), [specks])
    expect refusal(site.ian, site.closing()) == "Only a quality manager can do that."
    site.mia.send(site.closing())
    kill()
    start([])
    expect site.status() == :closed
    expect refusal(site.ian, site.writing(plan_with("Other"))) == "CA-001 is no longer open."
  })
}

test "a recurrence stops a close from an old screen, however it's logged" with scenarios {
  way = each(0..3)
  play(() => {
    site = proved_case()
    from_old_screen = site.closing()
    match way {
      0 => site.log("B3", february(20), [capping])
      1 => site.olga.send(Server.corrections.add_symptom(2, capping))
      else => site.log("logged late", february(11), [capping])  // The count is still enough.
    }

    expect refusal(site.mia, from_old_screen).starts_with("The symptom has come back")
    expect site.status() == if way == 2 { :ready } else { :proving }
  })
}

test "another clean batch doesn't stop a close, but a voided one can" with scenarios {
  play(() => {
    site = proved_case()
    from_old_screen = site.closing()
    site.olga.send(site.voiding(1))
    expect refusal(site.mia, from_old_screen) == "The proof isn't in yet. The count is 1 of 2."
    site.log("B3", february(20))
    site.mia.send(from_old_screen)
  })
}
