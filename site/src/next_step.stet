// What a case is waiting for, with the controls for it if this person can do it.
import calls { Seen }
import drafts
import editing { Draft }
import locale
import time { Date }
import widgets/dialog
import ../../share/case_names { case_name }
import ../../src/access { Duty }
import ../../src/assessing
import ../../src/case_file { CaseFile }
import ../../src/cases { Review }
import ../../src/closing
import ../../src/plans
import ./case_parts { FaultyBatches, needs_follow_up, new_case_link }
import ./day_field { DayField, FormDay }
import ./day_question { save_or_ask }
import ./layout { Field }
import ./parts { ReasonButton }
import ./wording

pub view NextStep(file: CaseFile, duties: [Duty], today: Date) {
  live status = file.row.progress.status
  live decision = calls.deciding_on(file.review)
  live may_decide = duties.has(:decide)

  fn close() {
    // These are read before the question, so that the answer is about those that it counted.
    voided_ids = file.voided.map(it => it.id)
    warning = if voided_ids.is_empty() { "" } else { "It has {wording.voided(voided_ids.size)}. " }
    detail = "{warning}{wording.clean_batches(file.row.progress.count)} will be kept as its proof. A closed case can't be changed."
    if await dialog.confirm("Close {file.row.name}?", detail: detail, accept: "Close case") {
      await Server.closing.close(@decision.seen, voided_ids)
    }
  }

  <div class="card next-step is-{@status.name}">
    <div class="words">
      <h2>{wording.headline(@status)}</h2>
      <Explanation file={file} may_decide={@may_decide}/>
      if @status is :awaiting_approval { <p id="guide">{wording.guide(file.guide)}</p> }
      if @status is :awaiting_approval and file.left_out is some(left_out) {
        <p class="danger">
          "Changing the fix's day has left out {wording.batches(left_out.batches.size)} that had the symptom."
        </p>
      }
      if file.row.is_open and not file.review.recurrence_ids.is_empty() {
        <p class="danger">"The symptom has been seen again since the day of this fix."</p>
      }

      // These are all listed, since an assessment covers only what was on the screen.
      if not file.to_assess.is_empty() {
        <p class="badges" id="to-assess">
          "To assess:"
          <FaultyBatches batches={file.to_assess.sorted_by(it => it.made_on.day_number())}/>
        </p>
      }
    </div>
    <div class="controls">
      if @status is :awaiting_approval and @may_decide and not file.is_author {
        <form on.submit={await Server.plans.approve(@decision.seen, form)}>
          <Field label="Trouble-free batches needed" name="target" type="number" required/>
          <div class="reason">
            <label>"Reason, if fewer than suggested" <textarea name="reason"></textarea></label>
          </div>
          <button class="primary">"Approve plan"</button>
        </form>
      }
      if @status is :needs_assessment and @may_decide and not file.is_author {
        <form
          on.submit={
            await Server.assessing.keep_plan(@decision.seen, form)
            form.reset()
          }
        >
          <Field
            label="Trouble-free batches needed"
            name="target"
            type="number"
            value={file.row.progress.target}
            required
          />
          <div class="reason">
            <label>"Why the fix still stands" <textarea name="reason" required></textarea></label>
          </div>
          <button class="primary">"Keep plan"</button>
        </form>
      }
      if @status is :awaiting_fix and duties.has(:investigate) {
        <FixForm seen={@decision.seen} revision={file.review.revision} today={today}/>
      }
      if needs_follow_up(file.row) and duties.has(:investigate) {
        <a class="button primary" href={new_case_link(file.row.problem)}>"Open a follow-up case"</a>
      }
      if file.row.follow_up is some(number) {
        <a class="button" href="/cases/{number}">"Followed up in {case_name(number)}"</a>
      }
      if @status is :ready and @may_decide {
        <button class="primary" on.click={await close()}>"Close case…"</button>
      }
      if @may_decide
          and @status is :awaiting_approval | :awaiting_fix | :needs_assessment | :proving
            | :ready {
        <ReasonButton
          label="Send plan back"
          consequence="The plan will have to be submitted and approved again."
          on.confirm={await Server.plans.send_back(@decision.seen, value)}
        />
      }
    </div>
  </div>
}

// The day is all that there is to fill in, so this counts as begun as soon as it's shown.
view FixForm(seen: Seen<Review>, revision: Int, today: Date) {
  var first_shown = FormDay { day: today }
  var draft = Draft<FormDay>.blank()

  fn record(fixed_on: Date) -> Bool {
    await save_or_ask(fixed_on, day => await Server.plans.record_fix(seen, fixed_on, day))
  }

  // allow(unchecked-edit): This only suggests today, and its call takes the decision.
  <form edits={edit @draft} key={revision} on.submit={if await record(form) { form.reset() }}>
    <DayField
      label="Fix made on"
      name="fixed_on"
      given={
        if @draft.value() is some(entered) and entered.is_typed { entered } else { @first_shown }
      }
      today={today}
      on.enter={@draft.set(value)}
    />
    <button class="primary">"Record the fix"</button>
    <drafts.Autosave name="fix {revision}"/>
  </form>
}

view Explanation(file: CaseFile, may_decide: Bool) {
  live progress = file.row.progress

  <p class="prose">
    match @progress.status {
      :investigating => "An investigator has to find the cause and write a plan."
      :sent_back => "{file.objection else ""}"
      :awaiting_approval
        if may_decide
          and file.is_author => "You worked on this plan, so another quality manager has to approve it."
      :awaiting_approval => "A quality manager sets how many batches will count as proof."
      :awaiting_fix => "Batches will count from the day after it's made."
      :needs_assessment
        if may_decide
          and file.is_author => "You worked on this plan, so only another quality manager can keep it."
      :needs_assessment => "A quality manager has to keep the plan, with a reason, or send it back."
      :proving => "{wording.clean_batches((@progress.target else 0) - @progress.count)} to go on {file.row.machine}."
      :ready => "A quality manager can now close the case."
      :closed => "{wording.held(@progress.count, file.review.recurrence_ids.size)}"
      :came_back => if @progress.came_back_on is some(day) {
        "It was last seen in a batch made on {locale.date(day)}."
      }
      :proof_voided => "This closed case is short of its proof, until more trouble-free batches make up for it."
      :canceled => "The reason is in its history."
    }
  </p>
}
