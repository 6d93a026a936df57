// The accounts, for managers and admins. Anyone else is refused, and gets the error page.
import icons { Icon }
import extra/data_table { actions_column, column }
import widgets/menus
import widgets/toasts
import ../../src/account
import ../../src/people { Person }
import ../../src/roles { Role }
import ./layout { Field, Shell }
import ./wording

view PeopleScreen() at "/people" in Shell {
  live everyone = await Server.people.list()
  live me = await Server.account.me()
  live may_give_roles = @me.duties.has(:give_roles)
  live columns = [
    column("name", "Name"), column("email", "Email"), column("role", "Role"),
    actions_column("Changes"),
  ]
  live table = data_table.table(@everyone, person => person.id, @columns, default_sort: "name")

  <title>"People"</title>
  <header>
    <hgroup>
      <h1>"People"</h1>
      <p>
        "Operators log batches, investigators write plans, and quality managers approve and close."
      </p>
    </hgroup>
  </header>
  <InviteForm may_give_roles={@may_give_roles}/>
  <data_table.DataTable table={@table} label="People">
    view cell(person, field) {
      match field {
        "name" => <PersonName person={person}/>
        "email" => "{person.email}"
        "role" => "{wording.role(person.role)}"
        else => if person.may_change {
          <PersonMenu person={person} may_give_roles={@may_give_roles}/>
        }
      }
    }
  </data_table.DataTable>
}

view InviteForm(may_give_roles: Bool) {
  <form
    class="card full-width"
    on.submit={
      await Server.people.invite(form)
      form.reset()
      toasts.show("The invitation is on its way.", kind: :success)
    }
  >
    <div class="fields">
      <Field label="Their name" name="name" required autocomplete="off"/>
      <Field label="Their email" name="email" type="email" required autocomplete="off"/>
      <label>
        "Their role"
        <select name="role">
          for role in Role.all.filter(it => may_give_roles or it is :operator) key role {
            <option value={role}>{wording.role(role)}</option>
          }
        </select>
      </label>
    </div>
    <div class="row">
      if may_give_roles {
        <p class="muted">"An admin can demote or disable any other admin, including you."</p>
      }
      <button class="primary end">"Invite"</button>
    </div>
  </form>
}

view PersonName(person: Person) {
  <span class="badges">
    {person.name}
    if person.is_invited { <span class="badge">"Invited"</span> }
    if person.is_disabled { <span class="badge warning">"Disabled"</span> }
  </span>
}

view PersonMenu(person: Person, may_give_roles: Bool) {
  <menus.Menu class="ghost icon small" aria-label="Change {person.email}">
    view label() { <Icon name={icons.ellipsis}/> }
    for role in Role.all.filter(it => may_give_roles and it != person.role) key role {
      <menus.MenuItem on.click={Server.people.set_role(person.id, role)}>
        "Make {wording.role(role).lower_ascii()}"
      </menus.MenuItem>
    }
    <menus.MenuItem on.click={Server.people.set_disabled(person.id, not person.is_disabled)}>
      if person.is_disabled { "Enable" } else { "Disable" }
    </menus.MenuItem>
    if person.is_invited {
      <menus.MenuItem on.click={Server.people.withdraw(person.id)}>
        "Withdraw invitation"
      </menus.MenuItem>
    }
  </menus.Menu>
}
