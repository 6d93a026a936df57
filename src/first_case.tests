// README.md's example, step by step. The scene's admin stands in for Ann, and today is 1 March.
import test_tabs { css, open_tab, role }
import server/scenarios { checkpoint }
import ./account { mailed_code, sign_in_by_form }
import ./factory { february, fill_batch }
import ./main { play }

test "a newcomer takes a first case from an empty log to its closing" with scenarios, test_tabs {
  play(() => {
    (tab, since) = (open_tab("/"), checkpoint())
    sign_in_by_form(tab, "admin", "a-password")
    tab.click("Lists")
    for (kind, name) in [("machine", "Press"), ("symptom", "Capping")] {
      tab.type("New {kind}", name)
      tab.click("Add {kind}")
    }

    tab.click("People")
    tab.type("Their name", "Ian")
    tab.type("Their email", "ian@example.com")
    tab.type("Their role", "Investigator")
    tab.click("Invite")
    tab.visit("/reset#{mailed_code("ian", since)}")
    tab.type("Password", "ians-own-password")
    tab.click("Set password")
    tab.click("Sign in with it")
    sign_in_by_form(tab, "ian", "ians-own-password")

    tab.click("Batches")
    fill_batch(tab, "B1", day: february(28), symptom: "Capping")
    tab.click("Log batch")
    tab.click("Cases")
    tab.click("Open a case")
    tab.type("Machine", "Press")
    tab.type("Symptom", "Capping")
    tab.type("What was seen?", "Tops split off")
    tab.click("Open case")
    tab.click("Write the plan")
    tab.type("Cause", "Worn punches")
    tab.type("Fix", "New punches")
    tab.type("Day the fix was made", "2027-02-28")
    tab.click("Submit for approval")

    tab.click("Sign out")
    sign_in_by_form(tab, "admin", "a-password")
    tab.click("Cases")
    tab.click(role(:link, "CA-001"))
    expect tab.is_visible("Seen in 1 of 1 batch before the fix. The log suggests 3.")
    tab.type("Trouble-free batches needed", "3")
    tab.click("Approve plan")
    expect tab.texts(css("#standing .badge")) == ["Collecting proof"]

    tab.click("Batches")
    for number in ["B2", "B3", "B4"] {
      fill_batch(tab, number)
      tab.click("Log batch")
    }

    tab.click("Cases")
    tab.click(role(:link, "CA-001"))
    expect tab.texts(css("#standing .badge")) == ["Ready to close"]
    tab.click("Close case…")
    tab.click(role(:button, "Close case"))
    expect tab.texts(css("#standing .badge")) == ["Closed"]
  })
}
