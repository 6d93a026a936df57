import test_tabs { css }
import server/scenarios
import ./cases
import ./corrections
import ./factory {
  Factory, capping, coater, february, fill_batch, logging, open_case, open_factory, opening,
  plan_with, press, proved_case, refusal, specks,
}
import ./main { play }
import ./people { invited }

test "a manager's machines are listed by name, and none twice" with scenarios, test_tabs {
  play(() => {
    tab = invited("mia", :manager).0.open_tab("/lists")
    for name in ["Press", " Coater ", "press"] {
      tab.type("New machine", name)
      tab.click("Add machine")
    }

    expect tab.is_visible("Press is already on the list.")
    tab.type("New symptom", "Capping")
    tab.click("Add symptom")
    expect tab.texts(css("#list-machine .name")) == ["Coater", "Press"]
    expect tab.texts(css("#list-symptom .name")) == ["Capping"]
  })
}

test "an investigator can't change the lists" with scenarios {
  play(() => {
    (site, why) = (open_factory(), "Only a quality manager can do that.")
    expect refusal(site.ian, Server.lists.add(:machine, "Mixer")) == why
    expect refusal(site.ian, Server.lists.rename(press, Edit.of("Press", "Mixer"))) == why
    expect refusal(site.ian, Server.lists.set_retired(press, true)) == why
  })
}

test "a name can be corrected until it's in the records" with scenarios, test_tabs {
  play(() => {
    site = open_factory()
    site.log("B1", february(1), [capping])
    tab = site.mia.open_tab("/lists")
    expect not tab.is_visible("Rename Press") and not tab.is_visible("Rename Capping")
    tab.click("Rename Coater")
    tab.type("Name", "Coater 2")
    tab.click("Save")
    expect tab.texts(css("#list-machine .name")) == ["Coater 2", "Press"]
    expect refusal(site.mia, Server.lists.rename(capping, Edit.of("Capping", "Fine")))
      == "Capping is already in the records, so it can't be renamed."
  })
}

test "what's retired can't be chosen, and an open case's symptom can't be retired"
    with scenarios, test_tabs {
  play(() => {
    site = open_case()
    tab = site.mia.open_tab("/lists")
    for name in ["Coater", "Specks", "Capping"] { tab.click("Retire {name}") }
    expect tab.has_text(css("body"), "Capping can't be retired while CA-001 is open.")
    expect refusal(site.olga, logging("B1", february(1), [specks]))
      .starts_with("Specks has been retired.")
    expect site.olga.open_tab("/batches").texts(css(".batch-form option, .checklist label"))
      == ["Choose…", "Press", "Capping"]
    tab.click("Restore Coater")
    site.log("B1", february(1), [], coater)
  })
}

test "a case holds on to both its machine and its symptom" with scenarios {
  (id, name) = each((press, "Press"), (capping, "Capping"))
  play(() => {
    (site, retiring) = (open_case(), Server.lists.set_retired(id, true))
    expect refusal(site.mia, retiring) == "{name} can't be retired while CA-001 is open."
    site.mia.send(Server.cases.cancel(site.seen(), "A mistake"))
    expect refusal(site.mia, Server.lists.rename(id, Edit.of(name, "Other")))
      == "{name} is already in the records, so it can't be renamed."
    site.mia.send(retiring)
    expect refusal(site.ian, opening()).starts_with("{name} has been retired.")
  })
}

test "a symptom that's found later has to be one from the list" with scenarios {
  play(() => {
    site = open_factory()
    site.log("B1", february(1))
    site.mia.send(Server.lists.set_retired(specks, true))
    expect refusal(site.olga, Server.corrections.add_symptom(1, specks))
      .starts_with("Specks has been retired.")
    expect refusal(site.olga, Server.corrections.add_symptom(1, coater))
      == "Choose a symptom from the list."
  })
}

// An operator who ticked the twin would reset no count, and flag no case.
test "a symptom can't have a twin that reads the same" with scenarios {
  play(() => {
    (site, why) = (open_factory(), "Capping is already on the list.")
    expect refusal(site.mia, Server.lists.add(:symptom, "Capping\u{200b}")) == why
    expect refusal(site.mia, Server.lists.rename(specks, Edit.of("Specks", "Cap\u{ad}ping"))) == why
  })
}

// ## A retired symptom that a closed case is about

// Capping is retired, with a closed case on the press and a canceled one on the coater.
fn closed_and_retired() -> Factory {
  site = proved_case()
  site.mia.send(site.closing())
  site.mia.send(Server.cases.cancel(site.seen(site.ian.send(opening(coater))), "A mistake"))
  site.mia.send(Server.lists.set_retired(capping, true))
  site
}

test "a closed case's retired symptom is logged on its machine, and followed up"
    with scenarios, test_tabs {
  play(() => {
    site = closed_and_retired()
    olga = site.olga.open_tab("/batches")
    fill_batch(olga, "C", day: february(20))
    expect olga.texts(css(".checklist label")) == ["Capping", "Specks"]
    olga.click("Capping")
    olga.click("Log batch")

    // The form keeps the machine for the next batch.
    expect olga.texts(css(".checklist label")) == ["Capping", "Specks"]

    ian = site.ian.open_tab("/cases/1")
    expect ian.texts(css("#standing .badge")) == ["Came back"]
    ian.click("Open a follow-up case")
    expect ian.value("Symptom") == "{capping}"
    ian.type("Machine", "Coater")
    expect ian.value("Symptom") == ""
    ian.type("Machine", "Press")
    ian.type("Symptom", "Capping")
    ian.type("What was seen?", "Capping again")
    ian.click("Open case")
    expect ian.texts(css("h1, #standing .code")) == ["Capping on Press", "CA-003"]
    expect site.olga.send(Server.lists.all()).symptoms.map(it => it.is_retired) == [true, false]
  })
}

test "a closed case's retired symptom is added to a batch from its machine"
    with scenarios, test_tabs {
  play(() => {
    site = closed_and_retired()
    tab = site.olga.open_tab("/batches/2")
    expect tab.texts(css("main option")) == ["Choose…", "Capping", "Specks"]
    tab.type("Symptom found later", "Capping")
    tab.click("Add symptom")
    expect site.status() == :came_back
  })
}

test "a symptom stays retired on a machine that has only a canceled case about it"
    with scenarios, test_tabs {
  play(() => {
    site = closed_and_retired()
    tab = site.ian.open_tab("/batches")
    for machine in ["Press", "Coater"] { tab.type("Made on machine", machine) }
    expect tab.texts(css(".checklist label")) == ["Specks"]

    site.log("C", february(20), [], coater)
    why = "Capping has been retired. Ask a quality manager to restore it."
    expect refusal(site.olga, logging("D", february(20), [capping], coater)) == why
    expect refusal(site.olga, Server.corrections.add_symptom(3, capping)) == why
    expect refusal(site.ian, opening(coater)) == why
  })
}

type Meanwhile = retiring | reload | other_machine

test "a closed case's retired symptom stays ticked, whatever happens meanwhile"
    with scenarios, test_tabs {
  meanwhile = each(Meanwhile.retiring, :reload, :other_machine)
  play(() => {
    site = closed_and_retired()
    if meanwhile is :retiring { site.mia.send(Server.lists.set_retired(capping, false)) }
    tab = site.olga.open_tab("/batches")
    fill_batch(tab, "C", symptom: "Capping")
    match meanwhile {
      :retiring => site.mia.send(Server.lists.set_retired(capping, true))
      :reload => tab.reload()
      :other_machine => {
        tab.type("Made on machine", "Coater")
        tab.click("Log batch")
        expect tab.has_text(css(".batch-form"), "Capping has been retired.")
        tab.type("Made on machine", "Press")
      }
    }

    test_tabs.wait(3s)
    expect tab.is_checked("Capping")
    tab.click("Log batch")
    expect site.status() == :came_back
  })
}

test "each form offers a symptom just where it's in use or has a closed case"
    with scenarios, test_tabs {
  set_time_limit(2m)
  (is_closed, is_retired) = (each(true, false), each(true, false))
  play(() => {
    site = proved_case()
    site.log("C", february(20), [], coater)
    site.mia.send(if is_closed { site.closing() } else { Server.cases.cancel(site.seen(), "No") })
    for id in [capping, specks] { site.mia.send(Server.lists.set_retired(id, is_retired)) }

    tab = site.ian.open_tab("/")
    for (machine, batch_id) in [("Press", 1), ("Coater", 3)] {
      expected: List<Text> = if not is_retired {
        ["Capping", "Specks"]
      } else if is_closed and machine == "Press" {
        ["Capping"]
      } else {
        []
      }

      options = css("[name=symptom_id] option:not(:first-child)")
      tab.visit("/batches/{batch_id}")
      expect tab.texts(options) == expected
      tab.visit("/cases/new")
      tab.type("Machine", machine)
      expect tab.texts(options) == expected
      tab.visit("/batches")
      tab.type("Made on machine", machine)
      expect tab.texts(css(".checklist label")) == expected
    }
  })
}
