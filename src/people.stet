// What managers and admins do to other people's accounts. Each can change those of a lower rank,
// and admins can also demote or disable each other. Nobody can change their own, so an admin is
// always left.
//
// Nothing here sets a password or an address, since whoever can do that can sign in as anyone, and
// read what's private to them. People choose their own passwords, by a link that's mailed to them.
import calls
import fields
import server/backend { After, Staff, Tx }
import server/members
import server/password_reset
import ./access
import ./account
import ./account { UserName }
import ./account_mail
import ./roles
import ./roles { Role }
import ./spelling
import ./state { database, State }

// If the role went to whoever joined first, a stranger could take over a new server. If no admin
// can sign in, a new ADMIN_EMAIL adds another, who can then disable the old ones.
pub fn add_first_admin() {
  name: UserName = UserName.of("{Env.get("ADMIN_NAME") else ""}") else "Admin"
  members.add_admin_from_env_with(
    "ADMIN_EMAIL",
    "ADMIN_PASSWORD",
    database,
    Role.admin.rank(),
    (draft, admin) => { draft.state.names.insert(admin.id, name) },
  )
}

pub data Person {
  key id: Text,
  name: Text,
  email: Text,
  role: Role,
  is_invited: Bool,
  is_disabled: Bool,
  may_change: Bool,
}

pub Person is fields.Fields

export query list(staff: Staff) -> List<Person> {
  database.members().list().items.map(member => Person {
    id: member.id,
    name: account.name_of(database.state(), member.id),
    email: member.name,
    role: roles.with_rank(member.role),
    is_invited: member.invited,
    is_disabled: member.disabled,
    may_change: member.role < staff.role
      or (member.role == staff.role and staff.role >= Role.admin.rank() and member.id != staff.id),
  })
}

// Adds a member, and mails them a link. Until they've used it, inviting them again sends a new one.
// Checking the mail settings needs a port, which a transaction can't use. So this returns `After`,
// and Invitation's `save` is the transaction.
export mutation invite(_: Staff, name: UserName, email: Text, role: Role) -> After<Invitation, ()> {
  account_mail.check_can_send()
  After(Invitation { name, email, role })
}

data Invitation { name: UserName, email: Text, role: Role }

Invitation is backend.Change {
  fn save(self, staff: Staff, edit db: State, edit tx: Tx) {
    member = password_reset.invite(edit tx, @email, members.as_staff(staff), database)

    // A new member is an operator, but someone who's invited again may already have a role.
    if @role is not :operator or member.role != Role.operator.rank() {
      set_role(staff, edit db, edit tx, member.id, @role)
    }

    check_name_is_free(db, member.id, @name)
    db.names.put(member.id, @name)
    db.senders.put(member.id, staff.id)
  }
}

// A signature shows only the name. An account that already shares its name may keep it.
fn check_name_is_free(db: State, id: Str, name: Str) {
  holders = db.names.all_with_key(it => it.name, spelling.key(name)).keys()
  if holders.first() is some(other_id) and not holders.has(id) {
    fail calls.invalid(
      "Another account is called {account.name_of(db, other_id)}. Add an initial or a surname.",
      field: "name",
    )
  }
}

// Removes someone who hasn't accepted, which ends their link and frees their address.
export mutation withdraw(staff: Staff, edit db: State, edit tx: Tx, id: Text) {
  members.withdraw_invitation(edit tx, id, members.as_staff(staff), database)
  db.names.remove(id)
  db.senders.remove(id)
}

export mutation set_role(staff: Staff, edit db: State, edit tx: Tx, id: Text, role: Role) {
  claim before members.set_role(_, _, _, _, _) { staff.role >= Role.admin.rank() }

  access.permit(staff.role, :give_roles)
  members.set_role(edit tx, id, role.rank(), members.as_staff(staff), database)
  end_invitations(staff, edit db, edit tx, id)
}

// For someone who has left. They're signed out and can't sign in, and their rows stay.
export mutation set_disabled(
  staff: Staff,
  edit db: State,
  edit tx: Tx,
  id: Text,
  is_disabled: Bool,
) {
  if is_disabled {
    members.disable(edit tx, id, members.as_staff(staff), database)
    end_invitations(staff, edit db, edit tx, id)
  } else {
    members.enable(edit tx, id, members.as_staff(staff), database)
  }
}

// Withdraws the unused invitations that someone sent, and couldn't send now. Ending just their
// links wouldn't do, since an invitee can ask for another.
fn end_invitations(staff: Staff, edit db: State, edit tx: Tx, sender_id: Str) {
  sender = tx.members.get(sender_id) else panic("their account has just been changed")
  for (id, sent_by) in db.senders.all().to_list() {
    if sent_by != sender_id { continue }
    invitee = tx.members.get(id) else panic("an invitation's row goes with its account")
    if sender.disabled or not access.may_invite(sender.role, invitee.role) {
      withdraw(staff, edit db, edit tx, id)
    }
  }
}
