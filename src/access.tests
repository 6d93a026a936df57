import test_tabs { css, wait }
import server/access_test { Customer }
import server/scenarios { TestClient, anonymous, served_routes }
import server/two_worlds
import ./account { signed_in }
import ./factory { coater, february, logging, march, opening, plan_with, proved_case }
import ./main { play }
import ./people { invited }
import ./lists
import ./case_file
import ./plans
import ./closing

// This fails if a user can see or change what's another's, or use what's only for staff. It finds
// each export by itself. The factory's log is meant for everyone who works there, so it's shared.
test "each route keeps users apart" with scenarios {
  set_time_limit(5m)
  access_test.run(play, set_up_users, [
    :shared("/_calls/account/join"),
    :shared("/_calls/reset/*"),
    :shared(the_log),
  ])
}

fn expect_shut_out(caller: TestClient) {
  paths = served_routes().map(route => route.1).filter(path => {
    path.starts_with("/_calls/") and the_log.contains("{path.cut_last('/').0}/*")
  })

  expect paths.has("/_calls/closing/close")
  for path in paths { expect caller.post(path, "\{\}").status() == 401 }
}

test "a stranger can neither read nor change the log" with scenarios {
  play(() => {
    _ = proved_case()
    expect_shut_out(anonymous())
    expect anonymous().send(Server.case_file.get(1)) fails e and e.kind is :signed_out
  })
}

test "someone who has been disabled can neither read nor change the log" with scenarios {
  play(() => {
    (site, (leaver, id)) = (proved_case(), invited("mo", :manager))
    expect leaver.send(Server.case_file.get(1)).row.progress.status == :ready
    signed_in("admin").send(Server.people.set_disabled(id, true))
    expect leaver.send(Server.case_file.get(1)) fails e and e.kind is :signed_out
    expect leaver.send(site.closing()) fails e and e.kind is :signed_out
    expect_shut_out(leaver)
  })
}

test "a screen that's left open gets nothing new once its user is disabled"
    with scenarios, test_tabs {
  play(() => {
    (site, (leaver, id)) = (proved_case(), invited("mo", :manager))
    tab = leaver.open_tab("/batches")
    site.log("while here", february(20))
    wait(3s)
    expect tab.has_text(css("body"), "while here")
    signed_in("admin").send(Server.people.set_disabled(id, true))
    site.log("once gone", february(21))
    wait(3s)
    expect not tab.has_text(css("body"), "once gone") and tab.is_visible("Your session has ended.")
  })
}

// The first test lets a `:shared` route send anything. This one plays a scene twice, changing only
// a secret, and fails if any route then sends an outsider something different.
test "only staff can tell what a member's email address is" with scenarios {
  set_time_limit(5m)
  two_worlds.run(play, worlds => {
    (admin, site) = (signed_in("admin"), proved_case())
    _ = worlds.secretly_either(
      owner: admin,
      outsiders: [copy site.olga, copy site.ian, anonymous()],
      () => admin.post_call(Server.people.invite("Ann", "ann@example.com", :operator)),
      () => admin.post_call(Server.people.invite("Ann", "amy@example.com", :operator)),
    )

    // The test can't make up what a screen showed, which these need.
    site.approve(plan_with("New filter"), 2, site.ian.send(opening(coater)))
    seen = site.seen()
    for outsider in [copy site.olga, copy site.ian, anonymous()] {
      _ = outsider.post_call(Server.plans.send_back(seen, "No"))
      _ = outsider.post_call(Server.plans.record_fix(site.seen(2), march(1)))
      _ = outsider.post_call(Server.closing.close(seen))
      _ = outsider.post_call(site.keeping())
    }

    // Nor can it make up a closed case and one with no plan.
    site.mia.send(site.closing())
    reusing = Server.plans.reuse(site.ian.send(opening()), 1)
    for outsider in [copy site.olga, copy site.ian, anonymous()] { _ = outsider.post_call(reusing) }
  })
}

const the_log = """
  /_calls/lists/* /_calls/machines/* /_calls/batches/* /_calls/batch_log/* /_calls/corrections/*
  /_calls/cases/* /_calls/case_list/* /_calls/case_file/* /_calls/plans/* /_calls/closing/*
  /_calls/assessing/*
  """

// List what a lower role may use after `except`, so that a route that's added later is refused too.
const only_for_admins = """
  /_calls/people/* except /_calls/people/list /_calls/people/invite /_calls/people/withdraw
  /_calls/people/set_disabled
  """

// This is called for each of two users, on one server. If the test can't make an export work, it
// prints a line to add here, and a release waits for that.
fn set_up_users(name: Str) -> Customer {
  (user, signed_out, admin) = (invited(name).0, invited("old-{name}").0, signed_in("admin"))
  expect signed_out.post("/_calls/sign_out", "").status() == 204
  ((clerk, _), (leaver, leaver_id)) =
    (invited("clerk-{name}", :manager), invited("left-{name}", :manager))
  machine_id = admin.send(Server.lists.add(:machine, "{name}'s press"))
  symptom_id = admin.send(Server.lists.add(:symptom, "{name}'s capping"))
  _ = user.send(logging("B1", february(1), [symptom_id], machine_id))
  _ = admin.send(opening(machine_id, symptom_id))
  Customer {
    people: [user],
    staff: [copy admin, copy clerk],  // They may see every user's data.
    staff_only: ["/_calls/people/*"],
    refused: [(signed_out, "/_calls/account/me"), (clerk, only_for_admins)],
    leavers: [(leaver, admin.new_call(Server.people.set_disabled(leaver_id, true)))],
  }
}
