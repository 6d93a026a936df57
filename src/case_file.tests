// A case's screen, as each kind of person uses it.
import test_tabs { css, role }
import server/scenarios
import ./factory { open_factory }
import ./main { play }

test "a case is opened, commented on, canceled and listed" with scenarios, test_tabs {
  play(() => {
    site = open_factory()
    ian = site.ian.open_tab("/cases")
    expect ian.is_visible("No case has been opened yet.")
    ian.click("Open a case")
    ian.type("Symptom", "Specks")
    ian.type("Machine", "Coater")
    ian.type("What was seen?", "Black specks")
    ian.click("Open case")
    expect ian.texts(css("h1, #standing span")) == ["Specks on Coater", "CA-001", "Investigating"]
    expect not ian.is_visible("Cancel case…")

    olga = site.olga.open_tab("/cases/1")
    olga.type("Comment", "Only on nights")
    olga.click("Add comment")

    mia = site.mia.open_tab("/cases/1")
    mia.click("Cancel case…")
    mia.type("Reason", "It was the press")
    mia.click(role(:button, "Cancel case"))
    expect mia.texts(css(".history strong, .history p"))
      == ["Case canceled", "It was the press", "Comment", "Only on nights", "Case opened"]

    olga.visit("/cases")
    expect olga.texts(css("tbody td")) == ["CA-001", "Specks", "Coater", "Canceled", "Mar 1, 2027"]
    expect not olga.is_visible("Open a case")
  })
}
