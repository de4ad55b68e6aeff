// Signing in, and a user's own account.
import calls { Edit }
import server/backend { Password, Session, User }
import ./access
import ./names
import ./roles { Role }
import ./state { database, State }

pub type UserName = state.UserName

// Gives "?" for an id with no name. Every account is named as it's added, and a name only goes when
// its invitation is withdrawn. So that's only seen if `people.list` is being read at that moment.
pub fn name_of(db: State, user_id: Str) -> UserName {
  claim if db.names.row(user_id) is some(saved) { result == saved }

  db.names.get(user_id) else "?"
}

// The name that a verdict or an entry kept for someone. One that kept none shows today's.
pub fn name_then(db: State, user_id: Str, kept: Text?) -> Text {
  claim if kept is some(name) { result == name } else { result == name_of(db, user_id) }

  if kept is some(name) { name } else { name_of(db, user_id) }
}

// Their name today, if that isn't the one that was kept.
pub fn name_now(db: State, user_id: Str, kept: Text?) -> Text? {
  claim (result is none) == (name_then(db, user_id, kept) == name_of(db, user_id))
  claim if result is some(name) { name == name_of(db, user_id) }

  today = name_of(db, user_id)
  if kept is none or kept == today { none } else { today }
}

const name_is_taken = "Someone else has that name. Add a surname or an initial."
const name_is_not_allowed = "A name can only have letters, digits, spaces, full stops, hyphens and apostrophes, and needs at least one letter."

// A verdict shows its voters by name alone, so no two people may share one. Anyone may keep the
// name that they have, even if it couldn't be given today.
pub fn set_name(edit db: State, user_id: Str, name: UserName) {
  if db.names.get(user_id) == name { return }
  if not names.is_allowed(name) { fail calls.invalid(name_is_not_allowed) }
  if not db.is_name_free(name, user_id) { fail calls.invalid(name_is_taken) }
  db.names.put(user_id, name)
}

// The page asks this which buttons to offer, and never tests a role itself.
pub data Me { name: UserName, is_buyer: Bool, is_admin: Bool }

export query me(user: User, db: State) -> Me {
  Me {
    name: name_of(db, user.id),
    is_buyer: access.is_buyer(user),
    is_admin: user.role >= Role.admin.rank(),
  }
}

export mutation rename(user: User, edit db: State, change: Edit<UserName>) -> UserName {
  name = change.over(name_of(db, user.id))
  set_name(edit db, user.id, name)
  name
}

// Nobody joins without an invitation, so the page never calls this. It only tells a caller why.
// allow(unread): a request with a field that isn't listed would get another refusal.
export mutation join(name: UserName, email: Text, password: Password, code: Text?) by anyone {
  safe to repeat

  fail calls.forbidden("You need an invitation to join.")
}

export mutation sign_in(edit session: Session, email: Text, password: Password) by anyone {
  safe to repeat

  backend.sign_in(edit session, email, password, database)
}

export mutation change_password(
  edit session: Session,
  user: User,
  old_password: Password,
  new_password: Password,
) {
  backend.change_password(edit session, user, old_password, new_password, database, (_, _) => {})
}
