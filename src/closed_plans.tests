import test_tabs { css, wait }
import server/scenarios { TestClient }
import ./cases
import ./factory { Factory, capping, february, open_factory, opening, plan_with, specks }
import ./main { play }
import ./people { invited }
import ./plans

const press_1 = 5
const press_2 = 6
const press_3 = 7

// CA-001 was closed on Press 1's only batches, 1 and 2. Press 2 had capping in the first of its
// four, and Ivy, an investigator, has opened CA-002 for that.
fn second_press() -> (Factory, TestClient) {
  (site, (ivy, _)) = (open_factory(), invited("ivy", :investigator))
  for i in 1..=3 { _ = site.mia.send(Server.lists.add(:machine, "Press {i}")) }
  site.approve(plan_with("New punches", february(10)), 2, site.ian.send(opening(press_1)))
  for day in 11..=12 { site.log("B{day}", february(day), [], press_1) }
  site.mia.send(site.closing())
  for day in 20..=23 {
    site.log("B{day}", february(day), if day == 20 { [capping] } else { [] }, press_2)
  }

  _ = ivy.send(opening(press_2))
  (site, ivy)
}

// CA-003 is closed, but about specks. CA-004 is canceled and CA-005 is ready to close, both about
// capping on Press 3.
fn add_other_cases(site: Factory) {
  site.approve(plan_with("New filter", february(21)), 1, site.ian.send(opening(press_2, specks)))
  site.mia.send(site.closing(3))
  _ = site.ian.send(site.writing(plan_with("Oil it"), site.ian.send(opening(press_3))))
  site.mia.send(Server.cases.cancel(site.seen(4), "Opened by mistake"))
  site.approve(plan_with("New dies", february(10)), 1, site.ian.send(opening(press_3)))
  site.log("B11", february(11), [], press_3)
}

fn listed(site: Factory, number: Int = 2) -> List<(Int, Status)> {
  site.file(number).closed_plans.map(it => (it.number, it.status))
}

const listed_words = "#closed-plans a, #closed-plans span, #closed-plans dd"

test "a case with no plan lists a closed one, with a link to it" with scenarios, test_tabs {
  play(() => {
    (site, _) = second_press()
    tab = site.olga.open_tab("/cases/2")
    expect tab.texts(css(listed_words))
      == ["CA-001", "Press 1", "Closed", "Worn punches", "New punches"]
    tab.click("CA-001")
    expect tab.address() == "/cases/1" and tab.count(css("#closed-plans")) == 0
  })
}

test "only closed cases about the same symptom are listed, highest first"
    with scenarios, test_tabs {
  play(() => {
    (site, ivy) = second_press()
    add_other_cases(site)
    expect listed(site) == [(1, :closed)]
    site.mia.send(site.closing(5))
    site.mia.send(Server.lists.set_retired(press_3, true))
    shown = ivy.open_tab("/cases/2").texts(css(listed_words))
    expect shown[..5] == ["CA-005", "Press 3", "Closed", "Worn punches", "New dies"]
    expect shown[5..] == ["CA-001", "Press 1", "Closed", "Worn punches", "New punches"]
  })
}

test "a flagged case is listed, with the status that its own machine gives it"
    with scenarios, test_tabs {
  play(() => {
    (site, ivy) = second_press()
    add_other_cases(site)
    site.mia.send(site.closing(5))
    tab = ivy.open_tab("/cases/2")
    site.olga.send(site.voiding(1))
    wait(2s)
    expect tab.texts(css("#closed-plans .badge")) == ["Closed", "Proof voided"]
    site.log("B25", february(25), [capping], press_1)
    wait(2s)
    expect tab.texts(css("#closed-plans .badge")) == ["Closed", "Came back"]
  })
}

test "nothing is shown if there's no closed case, or the case has a plan or is canceled"
    with scenarios, test_tabs {
  play(() => {
    (site, ivy) = second_press()
    expect ivy.open_tab("/cases/{ivy.send(opening(press_2, specks))}").count(css("#closed-plans"))
      == 0

    site.mia.send(Server.cases.cancel(site.seen(2), "Opened by mistake"))
    expect listed(site).is_empty()

    number = ivy.send(opening(press_2))
    expect listed(site, number) == [(1, :closed)]
    _ = site.ian.send(site.writing(plan_with("New dies"), number))
    expect listed(site, number).is_empty()
    site.mia.send(Server.plans.send_back(site.seen(number), "No"))
    expect listed(site, number).is_empty()
  })
}
