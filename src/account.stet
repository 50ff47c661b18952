// Signing in, and a user's own account. Everyone joins by invitation.
import server/backend { Password, Session, User }
import ./access
import ./roles { Role }
import ./signature { Signature }
import ./state { database, State }

pub type UserName = state.UserName

pub fn name_of(db: State, user_id: Str) -> Text { db.names.get(user_id) else "" }

// A Signature as the page shows it.
pub data Byline { user_id: Text, name: Text, at: Moment }

pub fn Byline.of(db: State, signed: Signature) -> Byline {
  Byline { user_id: signed.user_id, name: name_of(db, signed.user_id), at: signed.at }
}

// `client_id` is the client that a reviewer answers for.
pub data Me { name: Text, client_id: Text?, is_agency: Bool, is_admin: Bool }

export query me(user: User, db: State) -> Me {
  Me {
    name: name_of(db, user.id),
    client_id: access.own_client(db, user),
    is_agency: access.is_agency(user),
    is_admin: user.role >= Role.admin.rank(),
  }
}

export mutation sign_in(edit session: Session, email: Text, password: Password) by anyone {
  safe to repeat

  backend.sign_in(edit session, email, password, database)
}

export mutation change_password(
  edit session: Session,
  user: User,
  old_password: Password,
  new_password: Password,
) {
  backend.change_password(edit session, user, old_password, new_password, database, (_, _) => {})
}
