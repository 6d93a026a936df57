// What the screens share.
import avatar { Avatar }
import drafts
import icons { Icon }
import router
import widgets/dialog
import widgets/toasts
import widgets/tooltips
import ../../src/account
import ./sign_in { SignInAgain }
import ./wording

// Goes around every screen.
pub view Layout(children: view()) {
  <title>"Follow-Through"</title>
  if Server.session_ended { <SignInAgain/> }

  // An invisible screen keeps its typing and its scroll position.
  <div class.signed-out={Server.session_ended}>children()</div>

  // The last title wins, and the screen's may be private.
  if Server.session_ended { <title>"Sign in again"</title> }
}

// Goes around the screens that need an account.
pub view Shell(children: view()) in Layout {
  live me = await Server.account.me()

  task live { await Server.follow_changes() }

  <div class="shell side">
    <header>
      <Brand/>
      <nav>
        <NavLink to="/"><Icon name={icons.gauge}/>"Overview"</NavLink>
        <NavLink to="/batches"><Icon name={icons.pill}/>"Batches"</NavLink>
        <NavLink to="/cases"><Icon name={icons.folder_search}/>"Cases"</NavLink>
        if @me.duties.has(:keep_lists) {
          <NavLink to="/lists"><Icon name={icons.list_checks}/>"Lists"</NavLink>
        }
        if @me.duties.has(:manage_people) {
          <NavLink to="/people"><Icon name={icons.users}/>"People"</NavLink>
        }
      </nav>
      <div class="row me">
        <Avatar name={@me.name} class="wide-only"/>
        <a href="/account" aria-label="Your account">
          {@me.name}<small>{wording.role(@me.role)}</small>
        </a>
        <button class="ghost icon end" aria-label="Sign out" title="Sign out" on.click={sign_out()}>
          <Icon name={icons.log_out}/>
        </button>
      </div>
    </header>
    <main class="flow">children()</main>
  </div>
  <dialog.ConfirmDialog/>
  <toasts.ToastList/>
  <tooltips.Tooltips/>
}

// A draft would otherwise stay on the device, which others may share.
fn sign_out() {
  for draft in drafts.all { drafts.discard(draft) }
  Server.sign_out("/")
}

// Goes around the screens that a visitor can open.
pub view Lobby(children: view()) in Layout {
  <main class="flow narrow lobby"><Brand/>children()</main>
}

pub view Brand() {
  <a class="brand" href="/"><Icon name={icons.clipboard_check}/>"Follow-Through"</a>
}

view NavLink(to: Href, children: view()) {
  live is_present = "{to}" == "/{router.segments().first() else ""}"

  <a href={to} aria-current={if @is_present { "page" }}>
    children()
  </a>
}

// An input and its label. If what's typed is refused, Stet puts the reason after the label, inside
// the div.
pub view Field(label: Str, ...input) {<div><label>{label} <input .../></label></div>}
