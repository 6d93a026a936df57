// One batch's record, where it can be corrected.
import calls
import locale
import ../../src/corrections { BatchRecord }
import ./choices { EntrySelect }
import ./layout { Shell }
import ./parts { ReasonButton, Signed, Voided }

view BatchScreen(id: Int) at "/batches/{id}" in Shell {
  live record = await Server.corrections.record(id)
  live batch = @record.row

  <title>"Batch {@batch.number}"</title>
  <header>
    <hgroup>
      <h1>"Batch {@batch.number}"</h1>
      <p>"Made on {@batch.machine}, {locale.date(@batch.made_on)}"</p>
    </hgroup>
  </header>
  if @batch.is_void {
    <p class="alert warning">
      "This batch has been voided, so it's neither proof nor a recurrence."
    </p>
  }
  <div class="columns">
    <Entries record={@record}/>
    if not @batch.is_void { <Corrections record={@record}/> }
  </div>
}

view Entries(record: BatchRecord) {
  <section>
    <h2>"Record"</h2>
    <ul class="list" id="record">
      <li>
        <div>
          <p class="prose">
            if record.row.note.is_blank() { "Logged" } else { "Logged: {record.row.note}" }
          </p>
          <Signed byline={record.logged}/>
        </div>
      </li>
      for sighting in record.sightings key sighting.text {
        <li>
          <div>
            <p class="danger">"Symptom: {sighting.text}"</p><Signed byline={sighting.byline}/>
          </div>
        </li>
      }
      if record.voiding is some(voiding) { <li><div><Voided voiding={voiding}/></div></li> }
    </ul>
  </section>
}

view Corrections(record: BatchRecord) {
  live decision = calls.deciding_on(record.row)

  <section>
    <h2>"Corrections"</h2>
    if not record.other_symptoms.is_empty() {
      // allow(unchecked-edit): This adds a symptom, and replaces nothing.
      <form
        class="card"
        on.submit={
          await Server.corrections.add_symptom(record.row.id, form)
          form.reset()
        }
      >
        <EntrySelect label="Symptom found later" name="symptom_id" entries={record.other_symptoms}/>
        <p class="muted">"Once it's added, it can't be taken off."</p>
        <div><button>"Add symptom"</button></div>
      </form>
    }
    <div class="card stack">
      <h3>"Logged by mistake?"</h3>
      if record.void_refusal is some(why) {
        <p class="muted">{why}</p>
      } else {
        <p class="muted">"Void it, and then log it again with the right details."</p>
        <div>
          <ReasonButton
            label="Void batch"
            consequence="It stays in the log, but no longer counts as proof or as a recurrence. This can't be undone."
            on.confirm={await Server.corrections.void(@decision.seen, value)}
          />
        </div>
      }
    </div>
  </section>
}
