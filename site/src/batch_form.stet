// The form for logging a batch. It keeps the machine from one batch to the next.
import time { Date }
import widgets/toasts
import ../../src/batches { NewBatch }
import ../../src/lists { Lists }
import ./choices { EntrySelect, in_use }
import ./layout { Field }

pub view BatchForm(known: Lists, today: Date) {
  var last_machine_id: Int? = none

  fn save(new: NewBatch) {
    _ = await Server.batches.log(new)
    @last_machine_id = new.machine_id
    toasts.show("Batch {new.number} is logged.", kind: :success)
  }

  // allow(unchecked-edit): This adds a batch, and only suggests its machine and its date.
  <form
    class="card full-width batch-form"
    aria-label="Log a batch"
    on.submit={
      await save(form)
      form.reset()
      Window.focus("batch-number")
    }
  >
    <div class="fields">
      <Field label="Batch number" id="batch-number" name="number" autocomplete="off" required/>
      <EntrySelect
        label="Made on machine"
        name="machine_id"
        entries={known.machines}
        initial={@last_machine_id}
      />
      <Field label="Date made" name="made_on" type="date" value="{today}" max="{today}" required/>
    </div>
    <fieldset name="symptom_ids" class="checklist">
      <legend>"Tick any symptom that you saw"</legend>
      for symptom in in_use(known.symptoms) {
        <label>
          <input type="checkbox" name="symptom_ids" value="{symptom.id}"/>{symptom.name}
        </label>
      }
    </fieldset>
    <div class="last-line">
      <Field label="Note (optional)" name="note" autocomplete="off"/>
      <button class="primary">"Log batch"</button>
    </div>
  </form>
}
