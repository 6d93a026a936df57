// Each machine's latest batches, and the symptoms in them that have no case.
import locale
import extra/data_table { Query }
import ../../share/watching { recent_batches }
import ../../src/batch_log { BatchRow }
import ../../src/machines { MachineRun }
import ./case_parts { new_case_link }

pub view MachineRuns(runs: [MachineRun]) {
  <section id="machines">
    <hgroup>
      <h2>"Machines"</h2>
      <p>"The last {recent_batches} batches, oldest first. Tall red ones had a symptom."</p>
    </hgroup>
    for run in runs {
      faulty = run.recent.count(batch => not batch.symptoms.is_empty())
      <div class="run">
        <a href="/batches?filter={Query {}.with_filter("machine", "{run.id}", true).filter}">
          {run.name}
        </a>
        <small class="muted">
          if run.recent.is_empty() {
            "No batches yet"
          } else {
            "{run.recent.size - faulty} of {run.recent.size} clean"
          }
        </small>
        <div
          class="bars"
          aria-hidden="true"
          style.grid-template-columns="repeat({recent_batches}, 1fr)"
        >
          for batch in run.recent {
            <span class.faulty={not batch.symptoms.is_empty()} data-tip={tip(batch)}></span>
          }
        </div>
      </div>
    }
  </section>
}

fn tip(batch: BatchRow) -> Text {
  found = if batch.symptoms.is_empty() { "no symptoms" } else { batch.symptoms.join(", ") }
  "{batch.number}, {locale.date(batch.made_on)}: {found}"
}

pub view UnattendedSymptoms(runs: [MachineRun], may_open: Bool) {
  if runs.all(run => run.unattended.is_empty()) { return }
  <section id="unattended">
    <h2>"Symptoms with no case"</h2>
    <ul class="list">
      for run in runs {
        for found in run.unattended key found.symptom {
          title = "{found.symptom} on {run.name}"
          <li>
            <div>
              <strong>{title}</strong>
              <small>"Seen in {found.count.with_noun("recent batch", "recent batches")}"</small>
            </div>
            if may_open {
              <a
                class="button small"
                href={new_case_link(found.problem)}
                aria-label="Open a case for {title}"
              >
                "Open a case"
              </a>
            }
          </li>
        }
      }
    </ul>
  </section>
}
