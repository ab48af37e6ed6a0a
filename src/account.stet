// Joining, signing in, and a user's own account.
import calls { Edit }
import error
import server/backend { Password, Session, User }
import ../share/joining { anyone_may_join }
import ./account_mail
import ./names
import ./roles { Role }
import ./state { database, State }

pub type UserName = state.UserName

pub fn name_of(db: State, user_id: Str) -> Text { db.names.get(user_id) else "" }

// An entry shows only its author's name, so nobody may take another's.
pub fn set_name(edit db: State, user_id: Str, name: UserName) {
  others = db.names.all().to_list().filter(((other_id, _)) => other_id != user_id)
  names.check_is_free(name, others.map(((_, other)) => Text(other)), "person")
  db.names.put(user_id, name)
}

// The page offers each person only what this says that they may do.
pub data Me { name: UserName, role: Role, is_quartermaster: Bool }

export query me(user: User, db: State) -> Me {
  Me {
    name: db.names.get(user.id) else panic("every account is given a name"),
    role: roles.with_rank(user.role),
    is_quartermaster: state.is_quartermaster(user),
  }
}

export mutation rename(user: User, edit db: State, change: Edit<UserName>) -> UserName {
  name = change.over(me(user, db).name)
  set_name(edit db, user.id, name)
  name
}

// The page calls this twice: the first call mails a code, and the second brings it. Without that, a
// stranger could take someone's address, and be given their records by staff who go by it. The
// function that's passed last runs in the transaction that adds the user. It can refuse them or
// save rows.
export mutation join(
  edit session: Session,
  name: UserName,
  email: Text,
  password: Password,
  code: Text?,
) by anyone {
  safe to repeat

  if not anyone_may_join { fail calls.forbidden("You need an invitation to join.") }
  account_mail.check_can_send()
  backend.sign_up_with_code(edit session, email, password, code, database, (draft, user) => {
    set_name(edit draft.state, user.id, name) catch _ {
      fail error.conflict("Choose another name.")
    }
  })
}

export mutation sign_in(edit session: Session, email: Text, password: Password) by anyone {
  safe to repeat

  backend.sign_in(edit session, email, password, database)
}

export mutation change_password(
  edit session: Session,
  user: User,
  old_password: Password,
  new_password: Password,
) {
  backend.change_password(edit session, user, old_password, new_password, database, (_, _) => {})
}
