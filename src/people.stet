// What staff and admins do to other people's accounts. Each can change those of a lower rank, and
// admins can also demote or disable each other. Nobody can change their own, so an admin is always
// left.
//
// Nothing here sets a password or an address, since whoever can do that can sign in as anyone, and
// read what's private to them. People choose their own passwords, by a link that's mailed to them.
import server/backend { After, Staff, Tx }
import server/members { Member }
import server/password_reset
import ./account
import ./account { UserName }
import ./account_mail
import ./names
import ./roles
import ./roles { Role }
import ./state { database, State }

// If the role went to whoever joined first, a stranger could take over a new server. If no admin
// can sign in, a new ADMIN_EMAIL adds another, who can then disable the old ones.
pub fn add_first_admin() {
  members.add_admin_from_env_with(
    "ADMIN_EMAIL",
    "ADMIN_PASSWORD",
    database,
    Role.admin.rank(),
    (draft, admin) => {
      draft.state.names.insert(admin.id, admin_name(draft.state, admin.id))
    },
  )
}

// An earlier admin may still be called "Admin", and that mustn't keep a new one out.
fn admin_name(db: State, admin_id: Str) -> UserName {
  claim names.is_allowed(result) and db.is_name_free(result, admin_id)

  // Each of these names is allowed. The loop asks anyway, because the prover can't tell that by
  // itself, and needs it for the rule on new names in `State.rules`.
  var name: UserName = "Admin", number = 1
  while not (names.is_allowed(name) and db.is_name_free(name, admin_id)) {
    number += 1
    name = UserName.of("Admin {number}") else panic("that's short enough")
  }

  name
}

pub data Person {
  key id: Text,
  name: Text,
  email: Text,
  role: Role,
  is_invited: Bool,
  invited_by: Text?,  // The sender's name, while their invitation is waiting.
  is_disabled: Bool,
  may_change: Bool,
}

export query list(staff: Staff) -> List<Person> {
  database.members().list().items.map(member => Person {
    id: member.id,
    name: account.name_of(database.state(), member.id),
    email: member.name,
    role: roles.with_rank(member.role),
    is_invited: member.invited,
    invited_by: if member.invited { sender_name(database.state(), member.id) } else { none },
    is_disabled: member.disabled,
    may_change: member.role < staff.role
      or (member.role == staff.role and staff.role >= Role.admin.rank() and member.id != staff.id),
  })
}

fn sender_name(db: State, guest_id: Str) -> Text? {
  account.name_of(db, try db.senders.get(guest_id))
}

// How many people can vote today.
export query team_size(_: Staff) -> Int {
  database.members().list().items.count(member => not member.invited and not member.disabled)
}

// Adds a member, and mails them a link. Until they've used it, inviting them again sends a new one.
// Checking the mail settings needs a port, which a transaction can't use. So this returns `After`,
// and Invitation's `save` is the transaction.
export mutation invite(_: Staff, name: UserName, email: Text, role: Role) -> After<Invitation, ()> {
  account_mail.check_can_send()
  After(Invitation { name, email, role })
}

data Invitation { name: UserName, email: Text, role: Role }

Invitation is backend.Change {
  fn save(self, staff: Staff, edit db: State, edit tx: Tx) {
    if @role is not :member { roles.check_at_least(staff.role, :admin) }
    member = password_reset.invite(edit tx, @email, members.as_staff(staff), database)
    members.set_role(edit tx, member.id, @role.rank(), members.as_staff(staff), database)
    account.set_name(edit db, member.id, @name)
    db.senders.put(member.id, tx.user_id)
  }
}

export mutation withdraw(staff: Staff, edit db: State, edit tx: Tx, id: Text) {
  remove_guest(staff, edit db, edit tx, id)
}

export mutation set_role(staff: Staff, edit db: State, edit tx: Tx, id: Text, role: Role) {
  roles.check_at_least(staff.role, :admin)
  before = tx.members.get(id)
  members.set_role(edit tx, id, role.rank(), members.as_staff(staff), database)
  if before is some(person) and role.rank() < person.role {
    end_invitations_from(person, staff, edit db, edit tx)
  }
}

// For someone who has left. They're signed out and can't sign in, and their rows stay.
export mutation set_disabled(
  staff: Staff,
  edit db: State,
  edit tx: Tx,
  id: Text,
  is_disabled: Bool,
) {
  if is_disabled {
    members.disable(edit tx, id, members.as_staff(staff), database)
    if tx.members.get(id) is some(person) { end_invitations_from(person, staff, edit db, edit tx) }
  } else {
    members.enable(edit tx, id, members.as_staff(staff), database)
  }
}

// Someone who loses access could otherwise get it back, by having invited another address of
// theirs. `sender` has the role that they had until now.
fn end_invitations_from(sender: Member, staff: Staff, edit db: State, edit tx: Tx) {
  could_invite = sender.role >= Role.buyer.rank() and not sender.invited
  for guest in tx.members.list().items.filter(it => it.invited) {
    invariant every id: Text {
      db.senders.row(id) is none or db.senders.row(id) == (old db).senders.row(id)
    }

    may_be_theirs = db.senders.get(guest.id).map(id => id == sender.id) else could_invite
    if may_be_theirs { remove_guest(staff, edit db, edit tx, guest.id) }
  }
}

// Removes someone who hasn't accepted, which ends their links and frees their name and address.
fn remove_guest(staff: Staff, edit db: State, edit tx: Tx, id: Str) {
  members.withdraw_invitation(edit tx, id, members.as_staff(staff), database)
  db.names.remove(id)
  db.senders.remove(id)
}
