// What librarians and admins do to other people's accounts. Each can change those of a lower rank,
// and admins can also demote or disable each other. Nobody can change their own, so an admin is
// always left. Confirming is apart from that, and any librarian can do it to any account.
//
// Nothing here sets a password or an address, since whoever can do that can sign in as anyone, and
// read what's private to them. People choose their own passwords, by a link that's mailed to them.
import calls { Edit }
import fields
import server/backend { After, Staff, Tx }
import server/members
import server/password_reset
import server/rules
import ./access
import ./account
import ./account { UserName }
import ./account_mail
import ./roles
import ./roles { Role }
import ./state { database, State }

// If the role went to whoever joined first, a stranger could take over a new server. If no admin
// can sign in, a new ADMIN_EMAIL adds another, who can then disable the old ones.
pub fn add_first_admin() {
  members.add_admin_from_env_with(
    "ADMIN_EMAIL",
    "ADMIN_PASSWORD",
    database,
    Role.admin.rank(),
    (draft, admin) => { draft.state.names.insert(admin.id, "Admin") },
  )
}

// Roles that an earlier release gave, and the first admin's, aren't in `State.librarians` yet.
pub fn note_all_roles() {
  database.change(rules.no_caller(), (db, tx) => {
    for member in tx.members.list().items { db.note_role(member.id, member.role) }
  })
}

pub data Person {
  key id: Text,
  name: Text,
  email: Text,
  role: Role,
  is_invited: Bool,
  is_disabled: Bool,
  is_confirmed: Bool,
  may_change: Bool,
}

pub Person is fields.Fields

export query list(staff: Staff) -> List<Person> {
  database.members().list().items.map(member => Person {
    id: member.id,
    name: account.name_of(database.state(), member.id),
    email: member.name,
    role: roles.with_rank(member.role),
    is_invited: member.invited,
    is_disabled: member.disabled,
    is_confirmed: database.state().confirmed.has(member.id),
    may_change: access.may_change(staff, member),
  })
}

// Adds a member, and mails them a link. Until they've used it, inviting them again sends a new one.
// Checking the mail settings needs a port, which a transaction can't use. So this returns `After`,
// and Invitation's `save` is the transaction.
export mutation invite(_: Staff, name: UserName, email: Text, role: Role) -> After<Invitation, ()> {
  account_mail.check_can_send()
  After(Invitation { name, email, role })
}

data Invitation { name: UserName, email: Text, role: Role }

Invitation is backend.Change {
  fn save(self, staff: Staff, edit db: State, edit tx: Tx) {
    access.check_may_invite(staff, @role)
    member = password_reset.invite(edit tx, @email, members.as_staff(staff), database)
    members.set_role(edit tx, member.id, @role.rank(), members.as_staff(staff), database)

    // A new link for the same person doesn't bring back a confirmation that has been undone.
    if not db.names.has(member.id) { db.confirmed.put(member.id, ()) }
    db.names.put(member.id, @name)
    db.inviters.put(member.id, staff.id)
  }
}

// Removes someone who hasn't accepted, which ends their link and frees their address.
export mutation withdraw(staff: Staff, edit db: State, edit tx: Tx, id: Text) {
  remove_invitee(staff, edit db, edit tx, id)
}

fn remove_invitee(staff: Staff, edit db: State, edit tx: Tx, id: Str) {
  members.withdraw_invitation(edit tx, id, members.as_staff(staff), database)
  db.names.remove(id)
  db.confirmed.remove(id)
  db.librarians.remove(id)
  db.inviters.remove(id)
}

// Otherwise someone who is disabled or demoted could come back by a link to a spare address.
fn withdraw_all_from(staff: Staff, edit db: State, edit tx: Tx, sender_id: Str) {
  for (id, inviter_id) in db.inviters.all().to_list() {
    if inviter_id == sender_id and tx.members.get(id)?.invited == true {
      remove_invitee(staff, edit db, edit tx, id)
    }
  }
}

// A confirmed member may approve other people's books, and send them back.
export mutation set_confirmed(_: Staff, edit db: State, edit tx: Tx, id: Text, is_confirmed: Bool) {
  claim if succeeds { (db.confirmed.row(id) is not none) == is_confirmed }
  claim db.confirmed.differs_only_at((old db).confirmed, id)
  claim db.has_the_contests_of(old db)

  if tx.members.get(id) is none { fail calls.not_found("There's no such account.") }
  if is_confirmed { db.confirmed.put(id, ()) } else { db.confirmed.remove(id) }
}

// This is the name that others see, and not the address that they sign in with.
export mutation rename(
  staff: Staff,
  edit db: State,
  edit tx: Tx,
  id: Text,
  change: Edit<UserName>,
) -> UserName {
  claim identical(db, State { ..old db, names: db.names })
  claim db.names.differs_only_at((old db).names, id)
  claim if succeeds { db.names.row(id) == result }

  // Only an admin renames a librarian or an admin.
  claim if succeeds and staff.role < Role.admin.rank() {
    tx.members.get(id) is some(member) and member.role < staff.role
  }

  name = change.over(access.name_to_change(db, staff, tx.members, id))
  db.names.put(id, name)
  name
}

export mutation set_role(staff: Staff, edit db: State, edit tx: Tx, id: Text, role: Role) {
  claim db.has_the_contests_of(old db)

  access.check_may_give_roles(staff)
  is_demotion = tx.members.get(id) is some(member) and role.rank() < member.role
  members.set_role(edit tx, id, role.rank(), members.as_staff(staff), database)
  if is_demotion { withdraw_all_from(staff, edit db, edit tx, id) }
}

// For someone who has left. They're signed out and can't sign in, and their rows stay.
export mutation set_disabled(
  staff: Staff,
  edit db: State,
  edit tx: Tx,
  id: Text,
  is_disabled: Bool,
) {
  if is_disabled {
    members.disable(edit tx, id, members.as_staff(staff), database)
    withdraw_all_from(staff, edit db, edit tx, id)
  } else {
    members.enable(edit tx, id, members.as_staff(staff), database)
  }
}
