// Signing in, a user's own account, and the names that are shown beside what people have signed.
import calls
import server/backend { Password, Session, User }
import ./access { Duty }
import ./roles { Role }
import ./signature { Signature }
import ./state { database, State }

pub type UserName = state.UserName

pub fn name_of(db: State, user_id: Str) -> Text { db.names.get(user_id) else "" }

// A signature, as it's shown.
pub data Byline { name: Text, at: Moment }

pub fn byline(db: State, signed: Signature) -> Byline {
  Byline { name: name_of(db, signed.by), at: signed.at }
}

// What someone said of a batch, such as a symptom's name or their reason for voiding it.
pub data Statement { text: Text, byline: Byline }

pub fn statement(db: State, text: Str, signed: Signature) -> Statement {
  Statement { text, byline: byline(db, signed) }
}

pub data Me { name: Text, role: Role, duties: List<Duty> }

export query me(user: User, db: State) -> Me {
  Me {
    name: name_of(db, user.id),
    role: roles.with_rank(user.role),
    duties: Duty.all.filter(duty => access.may(user.role, duty)),
  }
}

// People only join by invitation (people.stet), and the page never calls this. It's kept so that
// anyone who does is told why, and not just that there's no such address.
// allow(unread): Without these parameters, such a call would be refused for its unknown fields.
export mutation join(
  edit session: Session,
  name: UserName,
  email: Text,
  password: Password,
  code: Text?,
) by anyone {
  safe to repeat

  fail calls.forbidden("You need an invitation to join.")
}

export mutation sign_in(edit session: Session, email: Text, password: Password) by anyone {
  safe to repeat

  backend.sign_in(edit session, email, password, database)
}

export mutation change_password(
  edit session: Session,
  user: User,
  old_password: Password,
  new_password: Password,
) {
  backend.change_password(edit session, user, old_password, new_password, database, (_, _) => {})
}
