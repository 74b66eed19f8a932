// Signing in, and a user's own account. Nobody joins by themselves: see people.stet.
import calls { Edit }
import server/backend { Password, Session, User }
import ./records { UserName, label_key }
import ./state { database, State }

pub data Me { name: UserName, is_producer: Bool }

pub fn name_of(db: State, user_id: Str) -> UserName { db.names.get(user_id) else "Someone" }

export query me(user: User, db: State) -> Me {
  Me { name: name_of(db, user.id), is_producer: state.is_producer(user) }
}

// A new server has no accounts, and the sign-in screen then says how to add the first.
export query has_producer(db: State) -> Bool by anyone { db.names.size() > 0 }

// Taking a colleague's name would put it on one's own copies and checks.
export mutation rename(user: User, edit db: State, change: Edit<UserName>) -> UserName {
  name = change.over(name_of(db, user.id))
  records.check_is_readable(name)
  for (other_id, other_name) in db.names.all().to_list() {
    if other_id != user.id and label_key(other_name) == label_key(name) {
      fail calls.invalid("Someone else on the team goes by that name.")
    }
  }

  db.names.put(user.id, name)
  name
}

export mutation sign_in(edit session: Session, email: Text, password: Password) by anyone {
  safe to repeat

  backend.sign_in(edit session, email, password, database)
}

export mutation change_password(
  edit session: Session,
  user: User,
  old_password: Password,
  new_password: Password,
) {
  backend.change_password(edit session, user, old_password, new_password, database, (_, _) => {})
}
