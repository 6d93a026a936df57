// One case: where it stands, what's to be done next, and all that has happened to it.
import calls
import ../../share/case_names { case_name }
import ../../src/account
import ../../src/batches
import ../../src/case_file
import ../../src/cases
import ./case_faulty { FaultySections }
import ./case_history { History }
import ./case_parts { StatusBadge }
import ./case_plan { PlanSection }
import ./case_proof { ProofSection }
import ./layout { Shell }
import ./next_step { NextStep }
import ./parts { ReasonButton }
import ./wording
import ../../src/reviews { Review }

view CaseScreen(number: Int) at "/cases/{number}" in Shell {
  live me = await Server.account.me()
  live file = await Server.case_file.get(number)
  live today = await Server.batches.today()
  live row = @file.row

  <title>"{@row.name}: {wording.title(@row)}"</title>
  <header>
    <hgroup>
      <h1>{wording.title(@row)}</h1>
      <p class="row" id="standing">
        <span class="code">{@row.name}</span><StatusBadge status={@row.progress.status}/>
        if @file.follows is some(earlier) {
          <a href="/cases/{earlier}">"Follows {case_name(earlier)}"</a>
        }
      </p>
    </hgroup>
  </header>
  <NextStep file={@file} duties={@me.duties} today={@today}/>
  <div class="with-aside">
    <div class="stack sections">
      <PlanSection
        file={@file}
        may_write={@row.is_open and @me.duties.has(:investigate)}
        today={@today}
      />
      <FaultySections file={@file}/>
      if @file.plan?.fixed_on is some(day) { <ProofSection file={@file} fixed_on={day}/> }
      if @row.is_open and @me.duties.has(:decide) {
        <div><CancelButton review={@file.review}/></div>
      }
    </div>
    <History number={number} lines={@file.history}/>
  </div>
}

view CancelButton(review: Review) {
  live decision = calls.deciding_on(review)

  <ReasonButton
    label="Cancel case"
    consequence="This is for a case that was opened by mistake. It stays on record as canceled, and can't be reopened."
    on.confirm={await Server.cases.cancel(@decision.seen, value)}
  />
}
