// The steps that a case offers to this person, and the control for each.
import calls
import time { Date }
import widgets/dialog
import ../../share/case_names { case_name }
import ../../src/access { Duty }
import ../../src/assessing
import ../../src/case_file { CaseFile }
import ../../src/closing
import ../../src/plans
import ../../src/progress { Status }
import ./case_parts { new_case_link }
import ./fix_form { FixForm }
import ./layout { Field }
import ./parts { ReasonButton }
import ./wording

type Offer = approve | keep | record_fix | follow_up | close | send_back

// A plan is written further down the screen, so that isn't among these.
table offers_at(status: Status) -> List<Offer> {
  :awaiting_approval          => [:approve, :send_back]
  :awaiting_fix               => [:record_fix, :send_back]
  :needs_assessment           => [:keep, :send_back]
  :proving                    => [:send_back]
  :ready                      => [:close, :send_back]
  :came_back or :proof_voided => [:follow_up]
  :investigating or :sent_back or :closed or :canceled => []
}

fn may_take(offer: Offer, duties: [Duty], is_author: Bool) -> Bool {
  match offer {
    :approve | :keep => duties.has(:decide) and not is_author
    :close | :send_back => duties.has(:decide)
    :record_fix | :follow_up => duties.has(:investigate)
  }
}

// Each control has its own `if`, and there's no `match` on the status, so that a reason that's
// being typed for sending the plan back outlasts a change of status.
pub view StepControls(file: CaseFile, duties: [Duty], today: Date) {
  live offers =
    offers_at(file.row.progress.status).filter(it => may_take(it, duties, file.is_author))

  // The controls come and go, so the one decision that they share is kept here.
  live decision = calls.deciding_on(file.review)

  <div class="controls">
    if @offers.has(:approve) {
      <form on.submit={await Server.plans.approve(@decision.seen, form)}>
        <TargetFields reason_label="Reason, if fewer than suggested" button="Approve plan"/>
      </form>
    }
    if @offers.has(:keep) {
      <form
        on.submit={
          await Server.assessing.keep_plan(@decision.seen, form)
          form.reset()
        }
      >
        <TargetFields
          target={file.row.progress.target}
          reason_label="Why the fix still stands"
          needs_reason
          button="Keep plan"
        />
      </form>
    }
    if @offers.has(:record_fix) {
      <FixForm seen={@decision.seen} revision={file.review.revision} today={today}/>
    }
    if file.row.follow_up is some(number) {
      <a class="button" href="/cases/{number}">"Followed up in {case_name(number)}"</a>
    } else if @offers.has(:follow_up) {
      <a class="button primary" href={new_case_link(file.row.problem)}>"Open a follow-up case"</a>
    }
    if @offers.has(:close) {
      <CloseButton file={file} on.confirm={await Server.closing.close(@decision.seen, value)}/>
    }
    if @offers.has(:send_back) {
      <ReasonButton
        label="Send plan back"
        consequence="The plan will have to be submitted and approved again."
        on.confirm={await Server.plans.send_back(@decision.seen, value)}
      />
    }
  </div>
}

// What a manager fills in to approve a plan or to keep it.
view TargetFields(target: Int? = none, reason_label: Str, needs_reason: Bool = false, button: Str) {
  <Field label="Trouble-free batches needed" name="target" type="number" value={target} required/>
  <div class="reason">
    <label>{reason_label} <textarea name="reason" required={needs_reason}></textarea></label>
  </div>
  <button class="primary">{button}</button>
}

// `on.confirm` is given the ids of the voided recurrences that the question counted.
view CloseButton(file: CaseFile, on.confirm: List<Int>) {
  fn ask() {
    // These are read before the question, since more may come while it's open.
    voided_ids = file.voided.map(it => it.id)
    warning = if voided_ids.is_empty() { "" } else { "It has {wording.voided(voided_ids.size)}. " }
    detail = "{warning}{wording.clean_batches(file.row.progress.count)} will be kept as its proof. A closed case can't be changed."
    if await dialog.confirm("Close {file.row.name}?", detail: detail, accept: "Close case") {
      await on.confirm(voided_ids)
    }
  }

  <button class="primary" on.click={await ask()}>"Close case…"</button>
}
