// Signing in, and a user's own account. Nobody joins by themselves: see people.stet.
import calls { Edit }
import server/backend { Password, Session, Tx, User }
import ./names
import ./records { UserName }
import ./state { database, State }

pub data Me { name: UserName, is_producer: Bool }

pub fn name_of(db: State, user_id: Str) -> UserName { db.names.get(user_id) else "Someone" }

export query me(user: User, db: State) -> Me {
  Me { name: name_of(db, user.id), is_producer: state.is_producer(user) }
}

// A new server has no accounts, and the sign-in screen then says how to add the first.
export query has_producer(db: State) -> Bool by anyone { db.names.size() > 0 }

export mutation rename(
  user: User,
  edit db: State,
  edit tx: Tx,
  change: Edit<UserName>,
) -> UserName {
  name = change.over(name_of(db, user.id))
  set_name(edit db, edit tx, user.id, name)
  name
}

// Taking a colleague's name would put it on one's own copies and checks.
pub fn set_name(edit db: State, edit tx: Tx, user_id: Str, name: UserName) {
  names.check_may_give(db, :person, user_id, name)
  old_name = name_of(db, user_id)
  db.names.put(user_id, name)
  if user_id == tx.user_id and name != old_name {
    db.log(edit tx, "changed their name from {old_name} to {name}")
  }
}

export mutation sign_in(edit session: Session, email: Text, password: Password) by anyone {
  safe to repeat

  backend.sign_in(edit session, email, password, database)
}

export mutation change_password(
  edit session: Session,
  user: User,
  old_password: Password,
  new_password: Password,
) {
  backend.change_password(edit session, user, old_password, new_password, database, (_, _) => {})
}
