// The batches that had a case's symptom, but reset nothing.
import locale
import ../../src/case_file { CaseFile }
import ../../src/faulty { FaultyLine }
import ./parts { Voided }
import ./wording

pub view FaultySections(file: CaseFile) {
  if file.left_out is some(left_out) {
    <FaultySection
      id="left-out"
      title="{wording.batches(left_out.batches.size)} left out by changing the fix's day"
      lines={left_out.batches}
    >
      "The fix was once dated {locale.date(left_out.earliest_day)}. A batch that's listed here had the symptom after that day, but now resets nothing and needs no assessment."
    </FaultySection>
  }
  if not file.voided.is_empty() {
    <FaultySection id="voided" title={wording.voided(file.voided.size)} lines={file.voided}>
      "A batch that had the symptom after the fix resets nothing once it's voided."
    </FaultySection>
  }
}

// This isn't in pages, since whoever approves the plan or closes the case has to see every line.
view FaultySection(title: Str, lines: [FaultyLine], children: view(), ...section) {
  <section ...>
    <hgroup>
      <h2>{title}</h2>
      <p>children()</p>
    </hgroup>
    <ul class="list">
      for line in lines {
        <li>
          <div>
            <p>
              <a class="code" href="/batches/{line.id}">{line.number}</a>
              ", made {locale.date(line.made_on)}"
            </p>
            if line.voiding is some(voiding) { <Voided voiding={voiding}/> }
          </div>
        </li>
      }
    </ul>
  </section>
}
