import server/scenarios
import ./case_list
import ./factory { capping, coater, open_factory, opening, press, race, refusal }
import ./main { play }

test "an investigator opens a case, and only a manager cancels it" with scenarios {
  play(() => {
    site = open_factory()
    expect refusal(site.olga, opening()) == "Only an investigator or a quality manager can do that."
    expect refusal(site.ian, opening(capping, press)) == "Choose a machine from the list."
    expect site.ian.send(opening()) == 1
    canceling = Server.cases.cancel(site.seen(), "Wrong machine")
    expect refusal(site.ian, canceling) == "Only a quality manager can do that."
    site.mia.send(canceling)
    expect refusal(site.mia, canceling) == "CA-001 is no longer open."
    expect site.file().history.map(it => it.byline.name) == ["ian", "mia"]
    expect site.ian.send(opening()) == 2
  })
}

test "two people who open the same case at once get one between them" with scenarios {
  play(() => {
    site = open_factory()
    race(site.ian, opening(), site.mia, opening(), outcome => {
      expect outcome.refusal().message == "CA-001 is already open for that symptom on that machine."
      expect site.ian.send(opening(coater)) == 2
      expect site.olga.send(Server.case_list.all()).map(it => it.machine) == ["Coater", "Press"]
    })
  })
}
