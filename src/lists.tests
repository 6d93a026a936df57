import test_tabs { css }
import server/scenarios
import ./main { play }
import ./people { invited }

test "a manager's machines are listed by name, and none twice" with scenarios, test_tabs {
  play(() => {
    tab = invited("mia", :manager).0.open_tab("/lists")
    for name in ["Press", " Coater ", "press"] {
      tab.type("New machine", name)
      tab.click("Add machine")
    }

    expect tab.is_visible("Press is already on the list.")
    tab.type("New symptom", "Capping")
    tab.click("Add symptom")
    expect tab.texts(css("#list-machine .name")) == ["Coater", "Press"]
    expect tab.texts(css("#list-symptom .name")) == ["Capping"]
  })
}

test "an investigator can't add to the lists" with scenarios {
  play(() => {
    (ian, _) = invited("ian", :investigator)
    expect ian.send(Server.lists.add(:machine, "Press")) fails e
      and e.message == "Only a quality manager can do that."
  })
}
