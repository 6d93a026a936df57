// Who may do what. Everyone who is signed in may read the whole log, so this is only about changes.
// The page is sent these answers, and offers just what the server would allow.
import calls
import ./batch { Batch }
import ./case { Case }
import ./roles { Role }

pub type Duty = investigate | decide | keep_lists | manage_people | give_roles

table least_role(duty: Duty) -> Role {
  :investigate                             => :investigator
  :decide or :keep_lists or :manage_people => :manager
  :give_roles                              => :admin
}

pub fn may(rank: Int, duty: Duty) -> Bool { rank >= least_role(duty).rank() }

pub fn permit(rank: Int, duty: Duty) {
  if not may(rank, duty) { fail calls.forbidden(only_for(least_role(duty))) }
}

table only_for(role: Role) -> Str {
  :admin   => "Only an admin can do that."
  :manager => "Only a quality manager can do that."
  else     => "Only an investigator or a quality manager can do that."
}

// Inviting anyone but an operator gives them a role.
pub fn may_invite(rank: Int, invitee_rank: Int) -> Bool {
  may(rank, if invitee_rank > Role.operator.rank() { :give_roles } else { :manage_people })
}

// An author can't approve the plan, whatever their role.
pub fn is_author(user_id: Str, saved: Case) -> Bool { saved.authors.has(user_id) }

// Returns why this user can't void the batch, or none if they can. Voiding a batch that has a
// symptom may take a recurrence away, so that's a manager's decision.
pub fn void_refusal(user_id: Str, rank: Int, saved: Batch) -> Text? {
  if saved.voiding is not none { return "This batch has been voided." }
  if may(rank, :decide) { return none }
  if not saved.sightings.is_empty() {
    return "Only a quality manager can void a batch that has a symptom."
  }

  if saved.logged.by != user_id {
    return "Only whoever logged this batch, or a quality manager, can void it."
  }

  none
}
