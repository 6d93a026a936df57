// The form for logging a batch. It keeps the machine from one batch to the next.
import time { Date }
import widgets/toasts
import ../../src/batches { NewBatch }
import ../../src/lists { Listed, Lists }
import ./choices { EntrySelect, in_use, is_offered }
import ./day_question { save_or_ask }
import ./layout { Field }

pub view BatchForm(known: Lists, today: Date) {
  var last_machine_id: Int? = none
  var machine_id: Int? = none
  var begun_on: Date? = none

  // If midnight passes while the form is being filled in, either day could be the right one.
  live suggested_day = if (@begun_on else today) == today { "{today}" } else { "" }

  fn save(new: NewBatch) -> Bool {
    is_saved = await save_or_ask(new.made_on, day => { _ = await Server.batches.log(new, day) })
    if not is_saved { return false }
    @last_machine_id = new.machine_id
    @begun_on = none
    toasts.show("Batch {new.number} is logged.", kind: :success)
    true
  }

  // allow(unchecked-edit): This adds a batch, and only suggests its machine and its date.
  <form
    class="card full-width batch-form"
    aria-label="Log a batch"
    on.input={@begun_on = @begun_on else today}
    on.submit={
      if await save(form) {
        form.reset()
        Window.focus("batch-number")
      }
    }
  >
    <div class="fields">
      <Field label="Batch number" id="batch-number" name="number" autocomplete="off" required/>
      <EntrySelect
        label="Made on machine"
        name="machine_id"
        entries={in_use(known.machines)}
        initial={@last_machine_id}
        on.choose={@machine_id = value}
      />
      <Field
        label="Date made"
        name="made_on"
        type="date"
        value={@suggested_day}
        max="{today}"
        required
      />
    </div>
    <fieldset name="symptom_ids" class="checklist">
      <legend>"Tick any symptom that you saw"</legend>
      for symptom in known.symptoms {
        <SymptomBox symptom={symptom} is_offered={is_offered(known, symptom, @machine_id)}/>
      }
    </fieldset>
    <div class="last-line">
      <Field label="Note (optional)" name="note" autocomplete="off"/>
      <button class="primary">"Log batch"</button>
    </div>
  </form>
}

// A box that's ticked stays if it's no longer offered, so that the batch can't pass for clean.
view SymptomBox(symptom: Listed, is_offered: Bool) {
  var is_ticked = false

  if not is_offered and not @is_ticked { return }
  <label>
    <input
      type="checkbox"
      name="symptom_ids"
      value="{symptom.id}"
      on.change={@is_ticked = checked}
      on.reset={@is_ticked = false}
    />
    {symptom.name}
  </label>
}
