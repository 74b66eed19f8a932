// What a producer does to other people's accounts. Producers can demote or disable each other, but
// nobody can change their own account, so one is always left.
//
// Nothing here sets a password or an address, since whoever can do that can sign in as anyone, and
// read what's private to them. People choose their own passwords, by a link that's mailed to them.
import server/backend { After, Staff, Tx }
import server/members
import server/password_reset
import ./account
import ./account_mail
import ./names
import ./records { UserName }
import ./roles
import ./roles { Role }
import ./state { database, State }

// If the role went to whoever joined first, a stranger could take over a new server. If no producer
// can sign in, a new ADMIN_EMAIL adds another, who can then disable the old ones.
pub fn add_first_producer() {
  members.add_admin_from_env_with(
    "ADMIN_EMAIL",
    "ADMIN_PASSWORD",
    database,
    Role.producer.rank(),
    (draft, added) => { name_new_producer(edit draft.state, added.id) },
  )
}

fn name_new_producer(edit db: State, id: Str) {
  var name: UserName = "Producer", number = 1
  while names.clashing_name(db, :person, id, name) is not none {
    number += 1
    name = "Producer {number}"
  }

  db.names.insert(id, name)
}

pub data Person {
  key id: Text,
  name: Text,
  email: Text,
  role: Role,
  is_invited: Bool,
  is_disabled: Bool,
  may_change: Bool,
}

export query list(staff: Staff) -> List<Person> {
  database.members().list().items.map(member => Person {
    id: member.id,
    name: account.name_of(database.state(), member.id),
    email: member.name,
    role: roles.with_rank(member.role),
    is_invited: member.invited,
    is_disabled: member.disabled,
    may_change: member.id != staff.id,
  })
}

// Adds a member, and mails them a link. Until they've used it, inviting them again sends a new one.
// Checking the mail settings needs a port, which a transaction can't use. So this returns `After`,
// and Invitation's `save` is the transaction.
export mutation invite(_: Staff, name: UserName, email: Text, role: Role) -> After<Invitation, ()> {
  account_mail.check_can_send()
  After(Invitation { name, email, role })
}

data Invitation { name: UserName, email: Text, role: Role }

Invitation is backend.Change {
  fn save(self, staff: Staff, edit db: State, edit tx: Tx) {
    member = password_reset.invite(edit tx, @email, members.as_staff(staff), database)
    members.set_role(edit tx, member.id, @role.rank(), members.as_staff(staff), database)

    // Sending an older invitation again doesn't tell us who sent it first.
    if not db.names.has(member.id) { db.inviters.insert(member.id, []) }
    _ = db.inviters.update(member.id, ids => {
      if not ids.has(staff.id) { ids.push(staff.id) }
    })

    account.set_name(edit db, edit tx, member.id, @name)
  }
}

// Removes someone who hasn't accepted, which ends their link and frees their address.
export mutation withdraw(staff: Staff, edit db: State, edit tx: Tx, id: Text) {
  members.withdraw_invitation(edit tx, id, members.as_staff(staff), database)
  db.names.remove(id)
  db.inviters.remove(id)
}

// Call this before `id` is disabled or demoted. If she's a producer, it withdraws every invitation
// that she has sent or may have sent, since she could come back by any of them.
fn end_invitations_from(staff: Staff, edit db: State, edit tx: Tx, id: Str) {
  if not state.has_joined_as_producer(tx, id) { return }

  for member in tx.members.list().items {
    may_be_hers = db.inviters.get(member.id)?.has(id) else true
    if member.invited and may_be_hers { withdraw(staff, edit db, edit tx, member.id) }
  }
}

export mutation set_role(staff: Staff, edit db: State, edit tx: Tx, id: Text, role: Role) {
  if role != :producer { end_invitations_from(staff, edit db, edit tx, id) }
  members.set_role(edit tx, id, role.rank(), members.as_staff(staff), database)
}

// For someone who has left. They're signed out and can't sign in, and their rows stay.
export mutation set_disabled(
  staff: Staff,
  edit db: State,
  edit tx: Tx,
  id: Text,
  is_disabled: Bool,
) {
  if is_disabled {
    end_invitations_from(staff, edit db, edit tx, id)
    members.disable(edit tx, id, members.as_staff(staff), database)
  } else {
    members.enable(edit tx, id, members.as_staff(staff), database)
  }
}
