// What managers do to other people's accounts. They can also demote or disable each other. Nobody
// can change their own, so a manager is always left.
//
// Nothing here sets a password or an address, since whoever can do that can sign in as anyone, and
// read what's private to them. People choose their own passwords, by a link that's mailed to them.
import calls { Seen }
import fields
import server/backend { After, Staff, Tx }
import server/members
import server/password_reset
import ./account
import ./account { UserName }
import ./account_mail
import ./roles { Role }
import ./rows { Invitation }
import ./state { database, State }
import ./withdrawals { withdraw_orders_of }

// If the role went to whoever joined first, a stranger could take over a new server. If no
// manager can sign in, a new ADMIN_EMAIL adds another, who can then disable the old ones.
pub fn add_first_manager() {
  members.add_admin_from_env_with(
    "ADMIN_EMAIL",
    "ADMIN_PASSWORD",
    database,
    Role.manager.rank(),
    (draft, manager) => { draft.state.names.insert(manager.id, "Manager") },
  )
}

pub data Person {
  key id: Text,
  name: Text,
  email: Text,
  role: Role,
  is_invited: Bool,
  is_disabled: Bool,
  may_change: Bool,
}

pub Person is fields.Fields

export query list(staff: Staff) -> List<Person> {
  database.members().list().items.map(member => Person {
    id: member.id,
    name: account.name_of(database.state(), member.id),
    email: member.name,
    role: roles.with_rank(member.role),
    is_invited: member.invited,
    is_disabled: member.disabled,
    may_change: member.id != staff.id,
  })
}

// Adds a member, and mails them a link. Until they've used it, inviting them again sends a new one.
// Checking the mail settings needs a port, which a transaction can't use. So this returns `After`,
// and Invitee's `save` is the transaction.
export mutation invite(_: Staff, name: UserName, email: Text, role: Role) -> After<Invitee, ()> {
  account_mail.check_can_send()
  After(Invitee { name, email, role })
}

data Invitee { name: UserName, email: Text, role: Role }

Invitee is backend.Change {
  fn save(self, staff: Staff, edit db: State, edit tx: Tx) {
    member = password_reset.invite(edit tx, @email, members.as_staff(staff), database)
    members.set_role(edit tx, member.id, @role.rank(), members.as_staff(staff), database)
    db.names.put(member.id, @name)
    db.invitations.put(member.id, Invitation { sender_id: staff.id })
  }
}

// What a manager goes by in deciding about someone. Each decision comes with the one that they were
// shown, so that they can't undo another's choice unawares.
pub data Standing { role: Role, is_disabled: Bool }

fn check_standing(tx: Tx, id: Str, seen: Seen<Standing>) {
  member = tx.members.get(id) else fail calls.not_found("That account has been removed.")
  seen.check_unchanged(Standing {
    role: roles.with_rank(member.role),
    is_disabled: member.disabled,
  })
}

// Withdraws an invitation. An export's name is its address, which open tabs and scripts call, so
// this one keeps its short name.
export mutation withdraw(
  staff: Staff,
  edit db: State,
  edit tx: Tx,
  id: Text,
  seen: Seen<Standing>,
) {
  check_standing(tx, id, seen)
  withdraw_invitation(staff, edit db, edit tx, id)
}

// Removes someone who hasn't accepted, which ends their link and frees their address.
fn withdraw_invitation(staff: Staff, edit db: State, edit tx: Tx, id: Str) {
  members.withdraw_invitation(edit tx, id, members.as_staff(staff), database)
  db.names.remove(id)
  db.invitations.remove(id)
}

// For a manager who has lost that standing, and could otherwise come back by one of these.
fn withdraw_invitations_from(staff: Staff, edit db: State, edit tx: Tx, sender_id: Str) {
  for (id, invitation) in db.invitations.all().to_list() {
    if invitation.sender_id == sender_id { withdraw_invitation(staff, edit db, edit tx, id) }
  }
}

export mutation set_role(
  staff: Staff,
  edit db: State,
  edit tx: Tx,
  id: Text,
  seen: Seen<Standing>,
  role: Role,
) {
  check_standing(tx, id, seen)
  members.set_role(edit tx, id, role.rank(), members.as_staff(staff), database)
  if role != seen.value.role {
    withdraw_orders_of(edit db, edit tx, id, :role_changed)
    withdraw_invitations_from(staff, edit db, edit tx, id)
  }
}

// For someone who has left. They're signed out and can't sign in, and their trades stay.
export mutation set_disabled(
  staff: Staff,
  edit db: State,
  edit tx: Tx,
  id: Text,
  seen: Seen<Standing>,
  is_disabled: Bool,
) {
  check_standing(tx, id, seen)
  if is_disabled {
    members.disable(edit tx, id, members.as_staff(staff), database)
    withdraw_orders_of(edit db, edit tx, id, :disabled)
    withdraw_invitations_from(staff, edit db, edit tx, id)
  } else {
    members.enable(edit tx, id, members.as_staff(staff), database)
  }
}
