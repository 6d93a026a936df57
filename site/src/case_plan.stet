// A case's problem and its plan, which an investigator writes or takes from a closed case.
import calls { Edit }
import editing { Draft }
import form_state
import locale
import time { Date }
import ../../share/case_names { case_name }
import ../../src/batch_log { BatchRow }
import ../../src/case { Plan }
import ../../src/case_file { AssessmentLine, CaseFile }
import ../../src/closed_plans { ClosedPlan }
import ../../src/plans
import ./case_parts { FaultyBatches, StatusBadge }
import ./day_question { save_or_ask }
import ./parts { Signed }
import ./wording

pub view PlanSection(file: CaseFile, may_write: Bool, today: Date) {
  var is_editing = false

  <section>
    <header>
      <h2>"Problem and plan"</h2>
      if may_write and not @is_editing {
        <button
          class.primary={file.row.progress.status is :investigating | :sent_back}
          on.click={@is_editing = true}
        >
          if file.plan is none { "Write the plan" } else { "Revise the plan" }
        </button>
      }
    </header>
    <dl class="facts">
      <Fact name="What was seen">{file.description}</Fact>
      if not file.lead_up.is_empty() {
        <Fact name="Seen in"><LeadUp batches={file.lead_up}/></Fact>
      }
      if file.plan is some(plan) and not (may_write and @is_editing) {
        <Fact name="Cause">{plan.cause}</Fact>
        <Fact name="Fix">{plan.fix}</Fact>
        <Fact name="Fix made">{plan.fixed_on.map(day => locale.date(day)) else "Not yet"}</Fact>
      }
      if file.approved is some(byline) and file.approved_for is some(target) {
        raise: read AssessmentLine? = file.assessments.first_where(
          it => it.target > target and it.target == file.row.progress.target
        )
        <Fact name={if raise is none { "Proof needed" } else { "Approved for" }}>
          {wording.clean_batches(target)}<Signed byline={byline}/>
        </Fact>
        if raise is some(raised) {
          <Fact name="Proof needed">
            {wording.clean_batches(raised.target)}<Signed byline={raised.byline}/>
          </Fact>
        }
      }
    </dl>
    if may_write and @is_editing {
      <PlanForm file={file} today={today} on.close={@is_editing = false}/>
    }
  </section>
  if not file.closed_plans.is_empty() {
    <ClosedPlans
      offered={file.closed_plans}
      may_write={may_write}
      on.use={
        await Server.plans.reuse(file.row.number, value)
        @is_editing = false
      }
    />
  }
}

view ClosedPlans(offered: [ClosedPlan], may_write: Bool, on.use: Int) {
  <section id="closed-plans">
    <h2>"Closed cases about this symptom"</h2>
    <ul class="list">
      for source in offered {
        <li>
          <div class="closed-plan">
            <div class="row">
              <a href="/cases/{source.number}" class="code" id="source-{source.number}">
                {case_name(source.number)}
              </a>
              <span class="prose">{source.machine}</span>
              <StatusBadge status={source.status}/>
              if may_write {
                <button
                  class="end"
                  aria-describedby="source-{source.number}"
                  on.click={await on.use(source.number)}
                >
                  "Use this plan"
                </button>
              }
            </div>
            <dl class="facts">
              <Fact name="Cause">{source.cause}</Fact>
              <Fact name="Fix">{source.fix}</Fact>
            </dl>
          </div>
        </li>
      }
    </ul>
  </section>
}

view Fact(name: Str, children: view()) {
  <div><dt>{name}</dt><dd class="prose">children()</dd></div>
}

view LeadUp(batches: [BatchRow]) {
  live shown = min(batches.size, 8)

  <span class="badges" id="lead-up">
    <FaultyBatches batches={batches[..@shown]}/>
    if batches.size > @shown {
      <span class="muted">"and {batches.size - @shown} earlier"</span>
    }
  </span>
}

view PlanForm(file: CaseFile, today: Date, on.close) {
  var draft = Draft.of(file.plan)
  live is_other_fix = @draft.fix.text() != (file.plan?.fix else "")

  fn save(change: Edit<Plan?>) -> Bool {
    await save_or_ask(form_state.typed(change)?.fixed_on, day => {
      _ = await Server.plans.write(file.row.number, change, day)
    })
  }

  <form
    class="card full-width"
    edits={edit @draft}
    key={file.row.number}
    on.submit={if await save(form) { on.close() }}
  >
    <div>
      <label>"Cause" <textarea value={edit @draft.cause} required autofocus></textarea></label>
    </div>
    <div><label>"Fix" <textarea value={edit @draft.fix} required></textarea></label></div>
    <div>
      <label>
        "Day the fix was made"
        <input type="date" value={edit @draft.fixed_on} max="{today}" aria-describedby="fix-hint"/>
      </label>
      <small id="fix-hint" class="muted">
        "Leave this blank if it's still to be made. A new fix needs its own day."
      </small>
    </div>

    // With the old fix's day, batches from before a new fix would pass for its proof.
    if @is_other_fix and file.plan?.fixed_on is some(day) and @draft.fixed_on.value() == day {
      <div>
        <label>
          <input type="checkbox" required/>"The fix as it now reads was made on {locale.date(day)}"
        </label>
      </div>
    }
    if file.approved is not none {
      <p class="alert warning">"If you change the plan, it has to be approved again."</p>
    }
    <footer>
      <button type="button" on.click={on.close()}>"Cancel"</button>
      <button class="primary">"Submit for approval"</button>
    </footer>
  </form>
}
