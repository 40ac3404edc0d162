// Signing in, and a user's own account.
import calls
import server/backend { Password, Session, User }
import ./names
import ./roles { Role }
import ./state { database, State }

pub type UserName = state.UserName

pub fn name_of(db: State, user_id: Str) -> Text { db.names.get(user_id) else "" }

pub fn set_name(edit db: State, user_id: Str, name: UserName) {
  names.check_for_person(db, user_id, name)
  db.names.put(user_id, name)
}

export query my_name(user: User, db: State) -> Text { name_of(db, user.id) }

export query is_lead(user: User) -> Bool { user.role >= Role.lead.rank() }
export query is_admin(user: User) -> Bool { user.role >= Role.admin.rank() }

// A bank's faults are confidential, so people join only by a lead's invitation. The page never
// calls this. It tells anyone else who does why they can't join.
export mutation join(
  edit _: Session,
  name: UserName,
  email: Text,
  password: Password,
  code: Text?,
) by anyone {
  safe to repeat

  _ = (name, email, password, code)  // A caller still sends these, so they keep their names.
  fail calls.forbidden("You need an invitation to join.")
}

export mutation sign_in(edit session: Session, email: Text, password: Password) by anyone {
  safe to repeat

  backend.sign_in(edit session, email, password, database)
}

export mutation change_password(
  edit session: Session,
  user: User,
  old_password: Password,
  new_password: Password,
) {
  backend.change_password(edit session, user, old_password, new_password, database, (_, _) => {})
}
