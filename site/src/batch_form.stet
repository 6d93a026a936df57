// The form for logging a batch. It keeps the machine from one batch to the next.
import drafts
import editing { Draft }
import time { Date }
import widgets/toasts
import ../../src/batches { BatchNumber, NewBatch }
import ../../src/lists { Lists }
import ../../src/prose { Note }
import ./choices { EntrySelect, in_use, is_offered }
import ./day_field { DayField, FormDay }
import ./day_question { save_or_ask }
import ./layout { Field }

// What comes back after a reload.
data BatchDraft {
  number: BatchNumber,
  machine_id: Int?,
  day: FormDay,
  symptom_ids: List<Int>,
  note: Note,
}

pub view BatchForm(known: Lists, today: Date) {
  var last_machine_id: Int? = none
  var draft = Draft<BatchDraft>.blank()
  live day = @draft.day.value() else FormDay {}
  live is_begun = @day != FormDay {}
  live chosen_machine = if @is_begun { @draft.machine_id.value() } else { @last_machine_id }
  live ticked = @draft.symptom_ids.value() else []

  // The suggestions only join the draft now, so that a form that nobody has begun leaves none.
  fn begin() {
    if @is_begun { return }
    @draft.machine_id.set(@last_machine_id)
    @draft.day.set(FormDay { day: today })
  }

  fn save(typed: BatchDraft, machine_id: Int, made_on: Date) -> Bool {
    symptom_ids = Set.of(typed.symptom_ids)
    new = NewBatch { number: typed.number, machine_id, made_on, symptom_ids, note: typed.note }
    is_saved = await save_or_ask(made_on, sure => { _ = await Server.batches.log(new, sure) })
    if not is_saved { return false }
    @last_machine_id = machine_id
    toasts.show("Batch {new.number} is logged.", kind: :success)
    true
  }

  <form
    class="card full-width batch-form"
    aria-label="Log a batch"
    edits={edit @draft}
    key={1}
    on.input={begin()}
    on.submit={
      if await save(form) {
        form.reset()
        Window.focus("batch-number")
      }
    }
  >
    <div class="fields">
      <Field
        label="Batch number"
        id="batch-number"
        value={edit @draft.number}
        autocomplete="off"
        required
      />
      <EntrySelect
        label="Made on machine"
        name="machine_id"
        entries={in_use(known.machines)}
        initial={@chosen_machine}
        on.choose={@draft.machine_id.set(value)}
      />
      <DayField
        label="Date made"
        name="made_on"
        given={@day}
        today={today}
        on.enter={
          begin()
          @draft.day.set(value)
        }
      />
    </div>
    <fieldset name="symptom_ids" class="checklist">
      <legend>"Tick any symptom that you saw"</legend>
      for symptom in known.symptoms {
        // A ticked box stays if it's no longer offered, so that the batch can't pass for clean.
        if not is_offered(known, symptom, @chosen_machine) and not @ticked.has(symptom.id) {
          continue
        }
        <label>
          <input type="checkbox" checked={edit @draft.symptom_ids} value="{symptom.id}"/>
          {symptom.name}
        </label>
      }
    </fieldset>
    <div class="last-line">
      <Field label="Note (optional)" value={edit @draft.note} autocomplete="off"/>
      <button class="primary">"Log batch"</button>
    </div>
    <drafts.Autosave name="batch"/>
  </form>
}
