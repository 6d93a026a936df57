// Who may do what. Everyone who is signed in may read the whole log, so this is only about changes.
// The page is sent these answers, and offers just what the server would allow.
import calls
import ./roles { Role }

pub type Duty = investigate | decide | keep_lists | manage_people | give_roles

table least_role(duty: Duty) -> Role {
  :investigate                             => :investigator
  :decide or :keep_lists or :manage_people => :manager
  :give_roles                              => :admin
}

pub fn may(rank: Int, duty: Duty) -> Bool { rank >= least_role(duty).rank() }

pub fn permit(rank: Int, duty: Duty) {
  if not may(rank, duty) { fail calls.forbidden(only_for(least_role(duty))) }
}

table only_for(role: Role) -> Str {
  :admin   => "Only an admin can do that."
  :manager => "Only a quality manager can do that."
  else     => "Only an investigator or a quality manager can do that."
}
