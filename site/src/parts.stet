// Small views that several screens use.
import locale
import widgets/dialog
import ../../src/account { Byline, Statement }
import ../../src/prose { Prose }

pub view Signed(byline: Byline) {
  <small class="muted">"{byline.name}, {locale.date_time(byline.at)}"</small>
}

// Why a batch was voided, by whom and when.
pub view Voided(voiding: Statement) {
  <p class="prose">"Voided: {voiding.text}"</p>
  <Signed byline={voiding.byline}/>
}

// A button for a step that goes on the record with a reason. It asks for that in a dialog.
pub view ReasonButton(label: Str, consequence: Str, on.confirm: Prose) {
  var is_asking = false

  fn confirm(reason: Prose) {
    await on.confirm(reason)
    @is_asking = false
  }

  <button type="button" on.click={@is_asking = true}>"{label}…"</button>
  if @is_asking {
    <dialog.Dialog aria-label={label} on.close={@is_asking = false}>
      <form on.submit={await confirm(form)}>
        <h2>{label}</h2>
        <p class="muted">{consequence}</p>
        <div><label>"Reason" <textarea name="reason" required autofocus></textarea></label></div>
        <footer>
          <button type="button" on.click={@is_asking = false}>"Go back"</button>
          <button class="danger">{label}</button>
        </footer>
      </form>
    </dialog.Dialog>
  }
}
