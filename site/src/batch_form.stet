// The form for logging a batch. It keeps the machine from one batch to the next.
import drafts
import editing { Draft }
import time { Date }
import widgets/toasts
import ../../src/batches { BatchNumber, NewBatch }
import ../../src/lists { Lists }
import ../../src/prose { Note }
import ./choices { EntrySelect, in_use, is_offered }
import ./day_field { DayField, FormDay, not_begun }
import ./day_question { save_or_ask }
import ./layout { Field }

// What comes back after a reload. Devices have drafts of this shape, so a change would lose them.
data BatchDraft {
  number: BatchNumber,
  machine_id: Int?,
  day: FormDay,
  symptom_ids: List<Int>,
  note: Note,
}

pub view BatchForm(known: Lists, today: Date) {
  var last_machine_id: Int? = none
  var draft = Draft<BatchDraft>.blank()
  live day = @draft.day.value() else not_begun
  live chosen_machine = if @day.is_begun() { @draft.machine_id.value() } else { @last_machine_id }
  live ticked = @draft.symptom_ids.value() else []

  // The first entry in any field begins the form. The suggested day and machine only join the draft
  // then, so that a form that nobody has begun leaves no draft, and follows the day.
  fn keep_day(entered: FormDay) {
    if not @day.is_begun() { @draft.machine_id.set(@last_machine_id) }
    @draft.day.set(entered)
  }

  fn save(typed: BatchDraft, machine_id: Int, made_on: Date) -> Bool {
    symptom_ids = Set.of(typed.symptom_ids)
    new = NewBatch { number: typed.number, machine_id, made_on, symptom_ids, note: typed.note }
    is_saved = await save_or_ask(made_on, sure => { _ = await Server.batches.log(new, sure) })
    if not is_saved { return false }
    @last_machine_id = machine_id
    toasts.show("Batch {new.number} is logged.", kind: :success)
    true
  }

  // A form that edits a draft needs a key, to tell one record from the next. This is always for a
  // new batch, so a constant will do.
  <form
    class="card full-width batch-form"
    aria-label="Log a batch"
    edits={edit @draft}
    key={1}
    on.input={if not @day.is_begun() { keep_day(FormDay { day: today }) }}
    on.submit={
      if await save(form) {
        form.reset()
        Window.focus("batch-number")
      }
    }
  >
    <div class="fields">
      <Field
        label="Batch number"
        id="batch-number"
        value={edit @draft.number}
        autocomplete="off"
        required
      />
      <EntrySelect
        label="Made on machine"
        name="machine_id"
        entries={in_use(known.machines)}
        initial={@chosen_machine}
        on.choose={@draft.machine_id.set(value)}
      />
      <DayField
        label="Date made"
        name="made_on"
        given={@day}
        today={today}
        on.enter={keep_day(value)}
      />
    </div>
    <fieldset name="symptom_ids" class="checklist">
      <legend>"Tick any symptom that you saw"</legend>
      for symptom in known.symptoms {
        // A ticked box stays if it's no longer offered, so that the batch can't pass for clean.
        if not is_offered(known, symptom, @chosen_machine) and not @ticked.has(symptom.id) {
          continue
        }
        <label>
          <input type="checkbox" checked={edit @draft.symptom_ids} value="{symptom.id}"/>
          {symptom.name}
        </label>
      }
    </fieldset>
    <div class="last-line">
      <Field label="Note (optional)" value={edit @draft.note} autocomplete="off"/>
      <button class="primary">"Log batch"</button>
    </div>
    <drafts.Autosave name="batch"/>
  </form>
}
