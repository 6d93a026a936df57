// The form for recording the day of an approved plan's fix.
import calls { Seen }
import drafts
import editing { Draft }
import time { Date }
import ../../src/plans
import ./day_field { DayField, FormDay, not_begun }
import ./day_question { save_or_ask }
import ../../src/reviews { Review }

// The day is all that there is to fill in, so this counts as begun as soon as it's shown. That
// isn't put in the draft, or everyone who only looked at the case would be left with one.
pub view FixForm(seen: Seen<Review>, revision: Int, today: Date) {
  var first_shown = today
  var draft = Draft<FormDay>.blank()

  fn record(fixed_on: Date) -> Bool {
    await save_or_ask(fixed_on, day => await Server.plans.record_fix(seen, fixed_on, day))
  }

  // allow(unchecked-edit): This only suggests today, and its call takes the decision.
  <form edits={edit @draft} key={revision} on.submit={if await record(form) { form.reset() }}>
    <DayField
      label="Fix made on"
      name="fixed_on"
      given={(@draft.value() else not_begun).begun_by(@first_shown)}
      today={today}
      on.enter={@draft.set(value)}
    />
    <button class="primary">"Record the fix"</button>
    <drafts.Autosave name="fix {revision}"/>
  </form>
}
