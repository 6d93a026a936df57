// The first screen: what has come back, what's waiting for this person, and how the rest is going.
import icons { Icon }
import locale
import ../../src/access { Duty }
import ../../src/account
import ../../src/case_list { CaseRow }
import ../../src/machines
import ../../src/progress { Status }
import ./case_parts { Meter, StatusBadge, needs_follow_up }
import ./layout { Shell }
import ./machine_runs { MachineRuns, UnattendedSymptoms }
import ./wording

view OverviewScreen() at "/" in Shell {
  live me = await Server.account.me()
  live rows = await Server.case_list.all()
  live authored = await Server.case_list.authored()
  live runs = await Server.machines.runs()
  live flagged = @rows.filter(needs_follow_up)
  live open = @rows.filter(row => row.is_open)
  live mine =
    @open.filter(row => is_my_turn(row.progress.status, @me.duties, @authored.has(row.number)))
  live others = @open.filter(row => not @mine.has(row))

  <title>"Overview"</title>
  <header>
    <h1>"Overview"</h1>
    <a class="button primary" href="/batches"><Icon name={icons.plus}/>"Log a batch"</a>
  </header>
  if @runs.is_empty() and @rows.is_empty() {
    <FirstSteps may_keep_lists={@me.duties.has(:keep_lists)}/>
    return
  }
  <dl class="stats">
    <div><dt>"Open cases"</dt><dd>{@open.size}</dd></div>
    <div>
      <dt>"Awaiting approval"</dt>
      <dd>{@open.count(row => row.progress.status is :awaiting_approval)}</dd>
    </div>
    <div>
      <dt>"Need assessment"</dt>
      <dd>{@open.count(row => row.progress.status is :needs_assessment)}</dd>
    </div>
    <div><dt>"Ready to close"</dt><dd>{@open.count(row => row.progress.status is :ready)}</dd></div>
    <div>
      <dt>"Need a follow-up"</dt><dd class.danger={not @flagged.is_empty()}>{@flagged.size}</dd>
    </div>
  </dl>
  for row in @flagged { <Flag row={row}/> }
  <div class="with-aside">
    <div class="stack sections">
      if not @mine.is_empty() { <CaseList id="mine" title="Waiting for you" rows={@mine}/> }
      <CaseList
        id="others"
        title={if @mine.is_empty() { "Open cases" } else { "Other open cases" }}
        rows={@others}
      />
      <UnattendedSymptoms runs={@runs} may_open={@me.duties.has(:investigate)}/>
    </div>
    <MachineRuns runs={@runs}/>
  </div>
}

fn is_my_turn(status: Status, duties: [Duty], is_author: Bool) -> Bool {
  match status {
    :awaiting_approval | :needs_assessment => duties.has(:decide) and not is_author
    :ready => duties.has(:decide)
    // A manager may investigate, but it's only their job if they've taken the plan on.
    :investigating | :sent_back | :awaiting_fix =>
      duties.has(:investigate) and (is_author or not duties.has(:decide))
    else => false
  }
}

view Flag(row: CaseRow) {
  <a class="flag" href="/cases/{row.number}">
    <Icon name={icons.flag}/>
    <span>
      <strong>
        if row.progress.came_back_on is some(day) {
          "{wording.title(row)} came back on {locale.date(day)}"
        } else {
          "{wording.title(row)} has lost part of its proof"
        }
      </strong>
      <small>"{row.name} is closed, and has no follow-up case."</small>
    </span>
    <Icon name={icons.chevron_right}/>
  </a>
}

view CaseList(title: Str, rows: [CaseRow], ...section) {
  <section ...>
    <h2>{title}</h2>
    if rows.is_empty() { <p class="muted">"There are none."</p> }
    <ul class="list cases">
      for row in rows {
        <li>
          <div>
            <a href="/cases/{row.number}">{wording.title(row)}</a>
            <small>"{row.name}, opened {locale.moment_date(row.opened.at)}"</small>
          </div>
          <Meter progress={row.progress}/>
          <span class="stage"><StatusBadge status={row.progress.status}/></span>
        </li>
      }
    </ul>
  </section>
}

view FirstSteps(may_keep_lists: Bool) {
  <div class="empty">
    <Icon name={icons.factory}/>
    <h2>"Start with your machines and symptoms"</h2>
    <p>"Once a quality manager has listed them, operators can log batches."</p>
    if may_keep_lists { <a class="button" href="/lists">"Set up the lists"</a> }
  </div>
}
