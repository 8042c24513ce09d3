// Signing in, and a user's own account.
import calls { Edit }
import server/backend { Password, Session, User }
import ./access
import ./state { database, name_key, State }

pub type UserName = state.UserName

pub fn name_of(db: State, user_id: Str) -> Text { db.names.get(user_id) else "" }

export query my_name(user: User, db: State) -> UserName {
  db.names.get(user.id) else panic("every account is given a name")
}

export mutation rename(user: User, edit db: State, edited: Edit<UserName>) -> UserName {
  name = edited.over(my_name(user, db))
  set_name(edit db, user.id, name)
  name
}

// The standings tell chemists apart only by name. One that already clashes can stay as it is.
// `field` is the form's field for the refusal.
pub fn set_name(edit db: State, user_id: Str, name: UserName, field: Text? = none) {
  if db.names.get(user_id) == name { return }
  wanted = name_key(name)
  if db.names.all().to_list().any(((id, other)) => id != user_id and name_key(other) == wanted) {
    fail calls.invalid("That name is taken.", field: field)
  }

  db.names.put(user_id, name)
}

export query is_steward(user: User) -> Bool { access.is_steward(user) }
export query is_admin(user: User) -> Bool { access.is_admin(user) }

// Accounts are by invitation, since a chemist with a second one could answer a set twice. The page
// never calls this, but anyone who does is told why they can't join.
export mutation join(
  edit _session: Session,
  name: UserName,
  email: Text,
  password: Password,
  code: Text?,
) by anyone {
  safe to repeat

  claim fails
  claim backend.sign_up_with_code never called

  // A request's fields go by these names, so they can't be left out or start with an underscore.
  _ = (name, email, password, code)
  fail calls.forbidden("You need an invitation to join.")
}

export mutation sign_in(edit session: Session, email: Text, password: Password) by anyone {
  safe to repeat

  backend.sign_in(edit session, email, password, database)
}

export mutation change_password(
  edit session: Session,
  user: User,
  old_password: Password,
  new_password: Password,
) {
  backend.change_password(edit session, user, old_password, new_password, database, (_, _) => {})
}
