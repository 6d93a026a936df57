// The closed cases about the same symptom, for a case that has no plan yet.
import ../../share/case_names { case_name }
import ../../src/closed_plans { ClosedPlan }
import ./case_parts { StatusBadge }
import ./case_plan { Fact }

pub view ClosedPlansSection(offered: [ClosedPlan]) {
  <section id="closed-plans">
    <h2>"Closed cases about this symptom"</h2>
    <ul class="list">
      for source in offered {
        <li>
          <div class="stack">
            <div class="row">
              <a href="/cases/{source.number}" class="code">{case_name(source.number)}</a>
              <span class="prose">{source.machine}</span>
              <StatusBadge status={source.status}/>
            </div>
            <dl class="facts">
              <Fact name="Cause">{source.cause}</Fact>
              <Fact name="Fix">{source.fix}</Fact>
            </dl>
          </div>
        </li>
      }
    </ul>
  </section>
}
