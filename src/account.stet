// Signing in, and a user's own account. People only join by invitation, in people.stet.
import calls { Edit }
import server/backend { Password, Session, User }
import ./roles
import ./state { database, Names, State }

pub type UserName = state.UserName
pub data Me { name: UserName, is_coordinator: Bool }

pub fn name_of(names: Names, user_id: Str) -> Text { names.get(user_id) else "" }

export query me(user: User, db: State) -> Me {
  Me { name: own_name(db, user), is_coordinator: roles.with_rank(user.role) is :coordinator }
}

export mutation rename(user: User, edit db: State, name: Edit<UserName>) -> UserName {
  claim identical(db, State { ..old db, names: db.names })

  renamed = name.over(own_name(db, user))
  db.names.put(user.id, renamed)
  renamed
}

fn own_name(db: State, user: User) -> UserName {
  db.names.get(user.id) else panic("every account is added with a name")
}

export mutation sign_in(edit session: Session, email: Text, password: Password) by anyone {
  safe to repeat

  backend.sign_in(edit session, email, password, database)
}

export mutation change_password(
  edit session: Session,
  user: User,
  old_password: Password,
  new_password: Password,
) {
  backend.change_password(edit session, user, old_password, new_password, database, (_, _) => {})
}
