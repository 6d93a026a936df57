// What the top of a case's screen offers to each person.
import test_tabs { css, role, wait }
import server/scenarios { TestClient }
import ./cases
import ./factory { Factory, capping, february, open_case, opening, plan_with, proved_case }
import ./main { play }
import ./people { invited }
import ./plans
import ./progress { Status }

fn offered_to(person: TestClient) -> Text {
  person.open_tab("/cases/1").texts(css(".controls button, .controls a")).join(", ")
}

// Takes case 1 along until it has this status. `author` writes its plan, and Mia decides on it.
fn advance(site: Factory, author: TestClient, status: Status) {
  if status is :investigating { return }
  fixed_on = if status is :awaiting_fix { none } else { some(february(10)) }
  _ = author.send(site.writing(plan_with("New punches", fixed_on)))
  if status is :awaiting_approval { return }

  site.mia.send(Server.plans.approve(site.seen(), 2))
  if status is :ready | :closed | :came_back | :proof_voided {
    for day in 11..=12 { site.log("B{day}", february(day)) }
    if status is not :ready { site.mia.send(site.closing()) }
  }

  match status {
    :sent_back => site.mia.send(Server.plans.send_back(site.seen(), "No"))
    :needs_assessment | :came_back => site.log("BAD", february(20), [capping])
    :proof_voided => site.olga.send(site.voiding(1))
    :canceled => site.mia.send(Server.cases.cancel(site.seen(), "A mistake"))
    else => {}
  }
}

// What's offered to an investigator, to a manager, and to a manager who wrote the plan.
table expected(status: Status) -> (Str, Str, Str) {
  :investigating or :sent_back or :closed or :canceled => ("", "", "")
  :awaiting_approval          => ("", "Approve plan, Send plan back…", "Send plan back…")
  :awaiting_fix               => ("Record the fix", "Record the fix, Send plan back…", "Record the fix, Send plan back…")
  :needs_assessment           => ("", "Keep plan, Send plan back…", "Send plan back…")
  :proving                    => ("", "Send plan back…", "Send plan back…")
  :ready                      => ("", "Close case…, Send plan back…", "Close case…, Send plan back…")
  :came_back or :proof_voided => (follow_up, follow_up, follow_up)
}

const follow_up = "Open a follow-up case"

test "each status offers each person just their own steps, and an operator none"
    with scenarios, test_tabs {
  set_time_limit(2m)
  status = each(Status.all)
  play(() => {
    (site, (max, _)) = (open_case(), invited("max", :manager))
    advance(site, max, status)
    expect site.status() == status and offered_to(site.olga) == ""
    (for_ian, for_mia, for_max) = expected(status)
    expect offered_to(site.ian) == for_ian
    expect offered_to(site.mia) == for_mia and offered_to(max) == for_max
  })
}

test "a follow-up that's open is linked for everyone, and not offered again"
    with scenarios, test_tabs {
  play(() => {
    site = open_case()
    advance(site, site.ian, :came_back)
    _ = site.ian.send(opening())
    for person in [copy site.olga, copy site.ian, copy site.mia] {
      expect offered_to(person) == "Followed up in CA-002"
    }
  })
}

test "a reason for sending a plan back outlasts a change of status" with scenarios, test_tabs {
  play(() => {
    site = proved_case()
    tab = site.mia.open_tab("/cases/1")
    tab.click("Send plan back…")
    tab.type("Reason", "Two are too few")
    site.olga.send(site.voiding(1))
    wait(2s)
    expect tab.texts(css("#standing .badge")) == ["Collecting proof"]
    tab.click(role(:button, "Send plan back"))
    expect site.file().objection == "Two are too few"
  })
}
