// The form for opening a case. A link can suggest its machine and its symptom.
import router
import ../../src/account
import ../../src/cases
import ../../src/lists
import ./choices { EntrySelect, in_use, is_offered }
import ./layout { Shell }

view NewCaseScreen(machine: Int? = none, symptom: Int? = none) at "/cases/new" in Shell {
  live me = await Server.account.me()
  live known = await Server.lists.all()
  var chosen: Int? = none
  live machine_id = if @chosen is none { machine } else { @chosen }
  live symptoms = @known.symptoms.filter(it => is_offered(@known, it, @machine_id))

  <title>"Open a case"</title>
  <h1>"Open a case"</h1>
  if not @me.duties.has(:investigate) {
    <p class="alert">"Ask an investigator or a quality manager to open the case."</p>
    return
  }

  // allow(unchecked-edit): This adds a case, and only suggests its machine and its symptom.
  <form
    class="card"
    on.submit={
      number = await Server.cases.open(form)
      router.replace("/cases/{number}")
    }
  >
    <div class="fields">
      <EntrySelect
        label="Machine"
        name="machine_id"
        entries={in_use(@known.machines)}
        initial={machine}
        on.choose={@chosen = value}
      />
      <EntrySelect label="Symptom" name="symptom_id" entries={@symptoms} initial={symptom}/>
    </div>
    <div>
      <label>"What was seen?" <textarea name="description" required></textarea></label>
    </div>
    <footer>
      <button type="button" on.click={router.push("/cases")}>"Cancel"</button>
      <button class="primary">"Open case"</button>
    </footer>
  </form>
}
