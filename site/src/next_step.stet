// The top of a case's screen: what the case is waiting for, and what this person can do about it.
import locale
import time { Date }
import ../../src/access { Duty }
import ../../src/case_file { CaseFile }
import ./case_parts { FaultyBatches }
import ./step_controls { StepControls }
import ./wording

pub view NextStep(file: CaseFile, duties: [Duty], today: Date) {
  live status = file.row.progress.status

  <div class="card next-step is-{@status.name}">
    <div class="words">
      <h2>{wording.headline(@status)}</h2>
      <Explanation file={file} may_decide={duties.has(:decide)}/>
      if @status is :awaiting_approval { <ApproversNotes file={file}/> }
      <RecurrenceWarnings file={file}/>
    </div>
    <StepControls file={file} duties={duties} today={today}/>
  </div>
}

view Explanation(file: CaseFile, may_decide: Bool) {
  live progress = file.row.progress

  <p class="prose">
    match @progress.status {
      :investigating => "An investigator has to find the cause and write a plan."
      :sent_back => "{file.objection else ""}"
      :awaiting_approval
        if may_decide
          and file.is_author => "You worked on this plan, so another quality manager has to approve it."
      :awaiting_approval => "A quality manager sets how many batches will count as proof."
      :awaiting_fix => "Batches will count from the day after it's made."
      :needs_assessment
        if may_decide
          and file.is_author => "You worked on this plan, so only another quality manager can keep it."
      :needs_assessment => "A quality manager has to keep the plan, with a reason, or send it back."
      :proving => "{wording.clean_batches((@progress.target else 0) - @progress.count)} to go on {file.row.machine}."
      :ready => "A quality manager can now close the case."
      :closed => "{wording.held(@progress.count, file.review.recurrence_ids.size)}"
      :came_back => if @progress.came_back_on is some(day) {
        "It was last seen in a batch made on {locale.date(day)}."
      }
      :proof_voided => "This closed case is short of its proof, until more trouble-free batches make up for it."
      :canceled => "The reason is in its history."
    }
  </p>
}

view ApproversNotes(file: CaseFile) {
  <p id="guide">{wording.guide(file.guide)}</p>
  if file.left_out is some(left_out) {
    <p class="danger">
      "Changing the fix's day has left out {wording.batches(left_out.batches.size)} that had the symptom."
    </p>
  }
}

view RecurrenceWarnings(file: CaseFile) {
  if file.row.is_open and not file.review.recurrence_ids.is_empty() {
    <p class="danger">"The symptom has been seen again since the day of this fix."</p>
  }

  // These are all listed, since an assessment covers only what was on the screen.
  if not file.to_assess.is_empty() {
    <p class="badges" id="to-assess">
      "To assess:"
      <FaultyBatches batches={file.to_assess.sorted_by(it => it.made_on.day_number())}/>
    </p>
  }
}
