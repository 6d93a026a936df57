// A case's history, newest first, and the form for adding a comment to it.
import locale
import ../../share/case_names { case_name }
import ../../src/batch_log { BatchRow }
import ../../src/case { Basis, Plan }
import ../../src/case_file { HistoryLine }
import ../../src/cases
import ./case_parts { FaultyBatches }
import ./parts { Signed }
import ./wording

pub view History(number: Int, lines: [HistoryLine]) {
  <section>
    <h2>"History"</h2>
    <form
      class="comment"
      on.submit={
        await Server.cases.comment(number, form)
        form.reset()
      }
    >
      <div>
        <textarea
          name="text"
          aria-label="Comment"
          placeholder="Add what you know…"
          required
        ></textarea>
      </div>
      <button class="small">"Add comment"</button>
    </form>
    <ol class="history">
      for i, line in lines.reversed() key lines.size - i {
        <li><StepText line={line}/><Signed byline={line.byline}/></li>
      }
    </ol>
  </section>
}

view StepText(line: HistoryLine) {
  match line.step {
    :opened(_) => <strong>"Case opened"</strong>
    :commented(text) => <Remark title="Comment" text={text}/>
    :proposed(plan) => <PlanVersion plan={plan}/>
    :taken_from(number, plan) => <TakenPlan number={number} plan={plan}/>
    :sent_back(reason) => <Remark title="Plan sent back" text={reason}/>
    :approved(target) => <Approved target={target} basis={none}/>
    :approved_on(target, basis) => <Approved target={target} basis={basis}/>
    :fixed(day) => <Remark title="Fix recorded" text="Made on {locale.date(day)}"/>
    :assessed(_, reason, target) => <Assessed
      batches={line.batches}
      reason={reason}
      target={target}
    />
    :closed(count) => <Remark title="Case closed" text="Proved by {wording.clean_batches(count)}"/>
    :canceled(reason) => <Remark title="Case canceled" text={reason}/>
  }
}

view Remark(title: Str, text: Str) {
  <strong>{title}</strong>
  <p class="prose">{text}</p>
}

view Approved(target: Int, basis: Basis?) {
  <Remark title="Plan approved" text="Proof: {wording.clean_batches(target)}"/>
  if basis is some(kept) {
    <p>{wording.guide(kept.guide)}</p>
    if kept.reason is some(reason) { <p class="prose">"Reason: {reason}"</p> }
  }
}

view Assessed(batches: [BatchRow], reason: Str, target: Int) {
  <strong>"Plan assessed and kept"</strong>
  <p class="badges"><FaultyBatches batches={batches}/></p>
  <p>"Proof: {wording.clean_batches(target)}"</p>
  <p class="prose">"Reason: {reason}"</p>
}

view PlanVersion(plan: Plan) {
  <details>
    <summary><strong>"Plan submitted"</strong></summary>
    <PlanWords plan={plan}/>
  </details>
}

view TakenPlan(number: Int, plan: Plan) {
  <strong>"Plan taken from " <a href="/cases/{number}">{case_name(number)}</a></strong>
  <PlanWords plan={plan}/>
}

view PlanWords(plan: Plan) {
  <p class="prose">"Cause: {plan.cause}"</p>
  <p class="prose">"Fix: {plan.fix}"</p>
  if plan.fixed_on is some(day) { <p>"Made on {locale.date(day)}"</p> }
}
