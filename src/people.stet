// What managers do to other people's accounts. They can also demote or disable each other. Nobody
// can change their own, so a manager is always left.
//
// Nothing here sets a password or an address, since whoever can do that can sign in as anyone, and
// read what's private to them. People choose their own passwords, by a link that's mailed to them.
import calls { Seen }
import fields
import server/backend { After, Staff, Tx }
import server/members
import server/password_reset
import ./account
import ./account { UserName }
import ./account_mail
import ./roles { Role }
import ./rows
import ./state { database, State }
import ./withdrawals { withdraw_orders_of }

// If the role went to whoever joined first, a stranger could take over a new server. If no
// manager can sign in, a new ADMIN_EMAIL adds another, who can then disable the old ones.
pub fn add_first_manager() {
  members.add_admin_from_env_with(
    "ADMIN_EMAIL",
    "ADMIN_PASSWORD",
    database,
    Role.manager.rank(),
    (draft, manager) => { draft.state.names.insert(manager.id, "Manager") },
  )
}

pub data Person {
  key id: Text,
  name: Text,
  email: Text,
  role: Role,
  is_invited: Bool,
  is_disabled: Bool,
  may_change: Bool,
}

pub Person is fields.Fields

export query list(staff: Staff) -> List<Person> {
  database.members().list().items.map(member => Person {
    id: member.id,
    name: account.name_of(database.state(), member.id),
    email: member.name,
    role: roles.with_rank(member.role),
    is_invited: member.invited,
    is_disabled: member.disabled,
    may_change: member.id != staff.id,
  })
}

// Adds a member, and mails them a link. Until they've used it, inviting them again sends a new one.
// Checking the mail settings needs a port, which a transaction can't use. So this returns `After`,
// and Invitation's `save` is the transaction.
export mutation invite(_: Staff, name: UserName, email: Text, role: Role) -> After<Invitation, ()> {
  account_mail.check_can_send()
  After(Invitation { name, email, role })
}

data Invitation { name: UserName, email: Text, role: Role }

Invitation is backend.Change {
  fn save(self, staff: Staff, edit db: State, edit tx: Tx) {
    member = password_reset.invite(edit tx, @email, members.as_staff(staff), database)
    members.set_role(edit tx, member.id, @role.rank(), members.as_staff(staff), database)
    db.names.put(member.id, @name)
    db.invitations.put(member.id, rows.Invitation { sender_id: staff.id })
  }
}

// What a manager goes by in deciding about someone. Each decision comes with the one that they were
// shown, so that they can't undo another's choice unawares.
pub data Standing { role: Role, is_disabled: Bool }

fn check_standing(tx: Tx, id: Str, seen: Seen<Standing>) {
  member = tx.members.get(id) else fail calls.not_found("That account has been removed.")
  seen.check_unchanged(Standing {
    role: roles.with_rank(member.role),
    is_disabled: member.disabled,
  })
}

export mutation withdraw(
  staff: Staff,
  edit db: State,
  edit tx: Tx,
  id: Text,
  seen: Seen<Standing>,
) {
  check_standing(tx, id, seen)
  remove_invitee(staff, edit db, edit tx, id)
}

// Removes someone who hasn't accepted, which ends their link and frees their address.
fn remove_invitee(staff: Staff, edit db: State, edit tx: Tx, id: Str) {
  members.withdraw_invitation(edit tx, id, members.as_staff(staff), database)
  db.names.remove(id)
  db.invitations.remove(id)
}

// Withdraws what someone has left open under a standing that they've just lost. That's a trader's
// orders, or a manager's invitations, by which they could otherwise come back.
fn withdraw_all_of(staff: Staff, edit db: State, edit tx: Tx, id: Str, reason: rows.Reason) {
  withdraw_orders_of(edit db, edit tx, id, reason)
  for (invitee_id, invitation) in db.invitations.all().to_list() {
    if invitation.sender_id == id { remove_invitee(staff, edit db, edit tx, invitee_id) }
  }
}

export mutation set_role(
  staff: Staff,
  edit db: State,
  edit tx: Tx,
  id: Text,
  seen: Seen<Standing>,
  role: Role,
) {
  check_standing(tx, id, seen)
  members.set_role(edit tx, id, role.rank(), members.as_staff(staff), database)
  if role != seen.value.role { withdraw_all_of(staff, edit db, edit tx, id, :role_changed) }
}

// For someone who has left. They're signed out and can't sign in, and their trades stay.
export mutation set_disabled(
  staff: Staff,
  edit db: State,
  edit tx: Tx,
  id: Text,
  seen: Seen<Standing>,
  is_disabled: Bool,
) {
  check_standing(tx, id, seen)
  if is_disabled {
    members.disable(edit tx, id, members.as_staff(staff), database)
    withdraw_all_of(staff, edit db, edit tx, id, :disabled)
  } else {
    members.enable(edit tx, id, members.as_staff(staff), database)
  }
}
