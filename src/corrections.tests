import test_tabs { css, role }
import server/scenarios
import ./factory { capping, february, open_factory, refusal }
import ./main { play }

test "a symptom is added later, and then only a manager can void the batch"
    with scenarios, test_tabs {
  play(() => {
    site = open_factory()
    site.log("B1", february(3))
    tab = site.olga.open_tab("/batches")
    tab.click(role(:link, "B1"))
    expect tab.is_visible("Made on Press, Feb 3, 2027") and tab.is_visible("Void batch…")
    tab.type("Symptom found later", "Capping")
    tab.click("Add symptom")
    why = "Only a quality manager can void a batch that has a symptom."
    expect tab.is_visible(why) and not tab.is_visible("Void batch…")
    expect refusal(site.olga, site.voiding(1)) == why

    office = site.mia.open_tab("/batches/1")
    office.click("Void batch…")
    office.type("Reason", "Wrong machine")
    office.click(role(:button, "Void batch"))
    expect office.texts(css("#record p")) == ["Logged", "Symptom: Capping", "Voided: Wrong machine"]
    expect office.texts(css("#record small")).map(it => Text(it.cut(',').0))
      == ["olga", "olga", "mia"]
  })
}

test "whoever logged a clean batch can void it, which frees its number" with scenarios {
  play(() => {
    site = open_factory()
    site.log("B1", february(3))
    expect refusal(site.ian, site.voiding(1)).starts_with("Only whoever logged this batch")
    site.olga.send(site.voiding(1))
    expect refusal(site.mia, site.voiding(1)) == "This batch has been voided."
    expect refusal(site.mia, Server.corrections.add_symptom(1, capping))
      == "This batch has been voided."
    site.log("B1", february(4))
  })
}

test "a batch isn't voided by someone who hasn't seen its new symptom" with scenarios {
  play(() => {
    site = open_factory()
    site.log("B1", february(3))
    from_old_screen = site.voiding(1)
    for _ in 0..2 { site.ian.send(Server.corrections.add_symptom(1, capping)) }
    expect refusal(site.mia, from_old_screen).contains("changed since you saw it")
    expect site.mia.send(Server.corrections.record(1)).row.symptoms == ["Capping"]
    expect site.mia.send(Server.corrections.record(1)).sightings.map(it => it.byline.name)
      == ["ian"]
  })
}
