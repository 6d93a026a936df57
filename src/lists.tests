import test_tabs { css }
import server/scenarios
import ./cases
import ./corrections
import ./factory {
  capping, coater, february, logging, open_case, open_factory, opening, press, refusal, specks,
}
import ./main { play }
import ./people { invited }

test "a manager's machines are listed by name, and none twice" with scenarios, test_tabs {
  play(() => {
    tab = invited("mia", :manager).0.open_tab("/lists")
    for name in ["Press", " Coater ", "press"] {
      tab.type("New machine", name)
      tab.click("Add machine")
    }

    expect tab.is_visible("Press is already on the list.")
    tab.type("New symptom", "Capping")
    tab.click("Add symptom")
    expect tab.texts(css("#list-machine .name")) == ["Coater", "Press"]
    expect tab.texts(css("#list-symptom .name")) == ["Capping"]
  })
}

test "an investigator can't change the lists" with scenarios {
  play(() => {
    (site, why) = (open_factory(), "Only a quality manager can do that.")
    expect refusal(site.ian, Server.lists.add(:machine, "Mixer")) == why
    expect refusal(site.ian, Server.lists.rename(press, Edit.of("Press", "Mixer"))) == why
    expect refusal(site.ian, Server.lists.set_retired(press, true)) == why
  })
}

test "a name can be corrected until it's in the records" with scenarios, test_tabs {
  play(() => {
    site = open_factory()
    site.log("B1", february(1), [capping])
    tab = site.mia.open_tab("/lists")
    expect not tab.is_visible("Rename Press") and not tab.is_visible("Rename Capping")
    tab.click("Rename Coater")
    tab.type("Name", "Coater 2")
    tab.click("Save")
    expect tab.texts(css("#list-machine .name")) == ["Coater 2", "Press"]
    expect refusal(site.mia, Server.lists.rename(capping, Edit.of("Capping", "Fine")))
      == "Capping is already in the records, so it can't be renamed."
  })
}

test "what's retired can't be chosen, and an open case's symptom can't be retired"
    with scenarios, test_tabs {
  play(() => {
    site = open_case()
    tab = site.mia.open_tab("/lists")
    for name in ["Coater", "Specks", "Capping"] { tab.click("Retire {name}") }
    expect tab.has_text(css("body"), "Capping can't be retired while CA-001 is open.")
    expect refusal(site.olga, logging("B1", february(1), [specks]))
      .starts_with("Specks has been retired.")
    expect site.olga.open_tab("/batches").texts(css(".batch-form option, .checklist label"))
      == ["Choose…", "Press", "Capping"]
    tab.click("Restore Coater")
    site.log("B1", february(1), [], coater)
  })
}

test "a case holds on to both its machine and its symptom" with scenarios {
  (id, name) = each((press, "Press"), (capping, "Capping"))
  play(() => {
    (site, retiring) = (open_case(), Server.lists.set_retired(id, true))
    expect refusal(site.mia, retiring) == "{name} can't be retired while CA-001 is open."
    site.mia.send(Server.cases.cancel(site.seen(), "A mistake"))
    expect refusal(site.mia, Server.lists.rename(id, Edit.of(name, "Other")))
      == "{name} is already in the records, so it can't be renamed."
    site.mia.send(retiring)
    expect refusal(site.ian, opening()).starts_with("{name} has been retired.")
  })
}

test "a symptom that's found later has to be one from the list" with scenarios {
  play(() => {
    site = open_factory()
    site.log("B1", february(1))
    site.mia.send(Server.lists.set_retired(specks, true))
    expect refusal(site.olga, Server.corrections.add_symptom(1, specks))
      .starts_with("Specks has been retired.")
    expect refusal(site.olga, Server.corrections.add_symptom(1, coater))
      == "Choose a symptom from the list."
  })
}

// An operator who ticked the twin would reset no count, and flag no case.
test "a symptom can't have a twin that reads the same" with scenarios {
  play(() => {
    (site, why) = (open_factory(), "Capping is already on the list.")
    expect refusal(site.mia, Server.lists.add(:symptom, "Capping\u{200b}")) == why
    expect refusal(site.mia, Server.lists.rename(specks, Edit.of("Specks", "Cap\u{ad}ping"))) == why
  })
}
