// Joining, signing in, and a user's own account.
import calls { Edit }
import error
import server/backend { Password, Session, User }
import ../share/joining { anyone_may_join }
import ./access
import ./account_mail
import ./names
import ./roles { Role }
import ./state { database, State }

pub type UserName = state.UserName

pub fn name_of(db: State, user_id: Str) -> UserName {
  claim if db.names.row(user_id) is some(saved) { result == saved }

  db.names.get(user_id) else "?"
}

// The name that a verdict or an entry kept for someone. One that kept none shows today's.
pub fn name_then(db: State, user_id: Str, kept: Text?) -> Text {
  claim if kept is some(name) { result == name } else { result == name_of(db, user_id) }

  if kept is some(name) { name } else { name_of(db, user_id) }
}

// Their name today, if that isn't the one that was kept.
pub fn name_now(db: State, user_id: Str, kept: Text?) -> Text? {
  claim (result is none) == (name_then(db, user_id, kept) == name_of(db, user_id))
  claim if result is some(name) { name == name_of(db, user_id) }

  today = name_of(db, user_id)
  if kept is none or kept == today { none } else { today }
}

const name_is_taken = "Someone else has that name. Add a surname or an initial."
const name_is_not_allowed = "A name can only have letters, digits, spaces, full stops, hyphens and apostrophes, and needs at least one letter."

// A verdict shows its voters by name alone, so no two people may share one. Anyone may keep the
// name that they have, even if it couldn't be given today.
pub fn set_name(edit db: State, user_id: Str, name: UserName) {
  if db.names.get(user_id) == name { return }
  if not names.is_allowed(name) { fail calls.invalid(name_is_not_allowed) }
  if not db.is_name_free(name, user_id) { fail calls.invalid(name_is_taken) }
  db.names.put(user_id, name)
}

// The page asks this which buttons to offer, and never tests a role itself.
pub data Me { name: UserName, is_buyer: Bool, is_admin: Bool }

export query me(user: User, db: State) -> Me {
  Me {
    name: name_of(db, user.id),
    is_buyer: access.is_buyer(user),
    is_admin: user.role >= Role.admin.rank(),
  }
}

export mutation rename(user: User, edit db: State, change: Edit<UserName>) -> UserName {
  name = change.over(name_of(db, user.id))
  set_name(edit db, user.id, name)
  name
}

// The page calls this twice: the first call mails a code, and the second brings it. Without that, a
// stranger could take someone's address, and be given their records by staff who go by it. The
// function that's passed last runs in the transaction that adds the user. It can refuse them or
// save rows.
export mutation join(
  edit session: Session,
  name: UserName,
  email: Text,
  password: Password,
  code: Text?,
) by anyone {
  safe to repeat

  if not anyone_may_join { fail calls.forbidden("You need an invitation to join.") }
  if not names.is_allowed(name) { fail calls.invalid(name_is_not_allowed) }
  account_mail.check_can_send()
  backend.sign_up_with_code(edit session, email, password, code, database, (draft, user) => {
    set_name(edit draft.state, user.id, name) catch _ { fail error.conflict(name_is_taken) }
  })
}

export mutation sign_in(edit session: Session, email: Text, password: Password) by anyone {
  safe to repeat

  backend.sign_in(edit session, email, password, database)
}

export mutation change_password(
  edit session: Session,
  user: User,
  old_password: Password,
  new_password: Password,
) {
  backend.change_password(edit session, user, old_password, new_password, database, (_, _) => {})
}
