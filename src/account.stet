// Signing in, and a user's own account.
import calls { Edit }
import server/backend { Password, Session, User }
import ./names
import ./roles { Role }
import ./state { database, State }

pub type UserName = state.UserName

pub fn name_of(db: State, user_id: Str) -> Text { db.names.get(user_id) else "" }

// An entry shows only its author's name, so nobody may take another's.
pub fn set_name(edit db: State, user_id: Str, name: UserName) {
  others = db.names.all().to_list().filter(((other_id, _)) => other_id != user_id)
  names.check_is_free(name, others.map(((_, other)) => Text(other)), "person")
  db.names.put(user_id, name)
}

// The page offers each person only what this says that they may do.
pub data Me { name: UserName, role: Role, is_quartermaster: Bool }

export query me(user: User, db: State) -> Me {
  Me {
    name: db.names.get(user.id) else panic("every account is given a name"),
    role: roles.with_rank(user.role),
    is_quartermaster: state.is_quartermaster(user),
  }
}

export mutation rename(user: User, edit db: State, change: Edit<UserName>) -> UserName {
  name = change.over(me(user, db).name)
  set_name(edit db, user.id, name)
  name
}

// Only people who were invited can sign in. The page never calls this, which is only here to tell
// a stranger who asks.
// allow(unread): A request with a field that isn't named here would be refused in other words.
export mutation join(name: UserName, email: Text, password: Password, code: Text?) by anyone {
  safe to repeat

  fail calls.forbidden("You need an invitation to join.")
}

export mutation sign_in(edit session: Session, email: Text, password: Password) by anyone {
  safe to repeat

  backend.sign_in(edit session, email, password, database)
}

export mutation change_password(
  edit session: Session,
  user: User,
  old_password: Password,
  new_password: Password,
) {
  backend.change_password(edit session, user, old_password, new_password, database, (_, _) => {})
}
