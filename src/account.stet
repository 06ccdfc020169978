// Signing in, and a user's own account. The only way to get one is an invitation, from people.stet.
import calls { Edit }
import server/backend { Password, Session, Tx, User }
import ./access
import ./names
import ./roles { Role }
import ./state { database, State }

pub type UserName = state.UserName

pub fn name_of(db: State, user_id: Str) -> UserName { db.names.get(user_id) else "Someone" }

const taken_message = "Someone in the lab already has that name. Add an initial to tell them apart."
const odd_message = "A name can only have letters, their accents, digits, spaces and punctuation. If this one seems to, type it afresh, since it has a hidden character."

pub fn is_name_taken(db: State, name: Str, except_id: Str) -> Bool {
  key = names.key(name)
  for row in db.names.all() {
    if row.key() != except_id and names.key(row.value()) == key { return true }
  }

  false
}

// The records show a name and nothing else, so whoever had another's could sign for them.
pub fn set_name(edit db: State, user_id: Str, name: UserName) {
  if is_name_taken(db, name, user_id) { fail calls.invalid(taken_message) }
  if db.names.get(user_id) != name and not names.is_plain(name) { fail calls.invalid(odd_message) }
  db.names.put(user_id, name)
}

// `may` lists what their role allows, so that the page doesn't test roles itself.
pub data Me { name: UserName, role: Role, may: List<access.Action> }

export query me(user: User, db: State) -> Me {
  Me { name: name_of(db, user.id), role: roles.with_rank(user.role), may: access.allowed(user) }
}

// The first manager's account starts with no name of their own.
export mutation rename(edit db: State, edit tx: Tx, change: Edit<UserName>) -> UserName {
  name = change.over(name_of(db, tx.user_id))
  set_name(edit db, tx.user_id, name)
  name
}

// No screen calls this. It only tells whoever does that they can't join by themselves.
export mutation join(
  edit _session: Session,
  name: UserName,
  email: Text,
  password: Password,
  code: Text?,
) by anyone {
  safe to repeat

  // These are the call's fields. With other names, it would be refused as malformed instead.
  _ = (name, email, password, code)
  fail calls.forbidden("You need an invitation to join.")
}

export mutation sign_in(edit session: Session, email: Text, password: Password) by anyone {
  safe to repeat

  backend.sign_in(edit session, email, password, database)
}

export mutation change_password(
  edit session: Session,
  user: User,
  old_password: Password,
  new_password: Password,
) {
  backend.change_password(edit session, user, old_password, new_password, database, (_, _) => {})
}
