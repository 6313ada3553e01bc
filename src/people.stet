// What coordinators do to other people's accounts, including each other's. Nobody can change their
// own, so a coordinator is always left.
//
// Nothing here sets a password or an address, since whoever can do that can sign in as anyone, and
// read what's private to them. People choose their own passwords, by a link that's mailed to them.
import calls
import extra/text_order
import server/backend { After, Staff, Tx }
import server/members
import server/password_reset
import ./account
import ./account { UserName }
import ./account_mail
import ./roles
import ./roles { Role }
import ./plainly
import ./spelling
import ./state { database, Posting, State }

// If the role went to whoever joined first, a stranger could take over a new server. If no
// coordinator can sign in, a new ADMIN_EMAIL adds another, who can then disable the old ones.
pub fn add_first_coordinator() {
  members.add_admin_from_env_with(
    "ADMIN_EMAIL",
    "ADMIN_PASSWORD",
    database,
    Role.coordinator.rank(),
    (draft, first) => { draft.state.names.insert(first.id, "Coordinator") },
  )
}

pub data Person {
  key id: Text,
  name: Text,
  email: Text,
  has_namesake: Bool = false,
  role: Role,
  is_invited: Bool,
  is_disabled: Bool,
  may_change: Bool,
}

export query list(staff: Staff) -> List<Person> {
  var everyone = database.members().list().items.map(member => Person {
    id: member.id,
    name: account.name_of(database.state().names, member.id),
    email: member.name,
    role: roles.with_rank(member.role),
    is_invited: member.invited,
    is_disabled: member.disabled,
    may_change: member.id != staff.id,
  })

  var sharing = Map<Text, Int>()
  for person in everyone {
    sharing.get_or_insert(spelling.visible_part(person.name), 0) += 1
  }

  for edit person in everyone {
    person.has_namesake = sharing.get(spelling.visible_part(person.name)) != 1
  }

  text_order.sort_by(edit everyone, person => person.name)
  everyone
}

// Adds a member, and mails them a link. Until they've used it, inviting them again sends a new one.
// Checking the mail settings needs a port, which a transaction can't use. So this returns `After`,
// and Invitation's `save` is the transaction.
export mutation invite(_: Staff, name: UserName, email: Text, role: Role) -> After<Invitation, ()> {
  account_mail.check_can_send()
  After(Invitation { name, email, role })
}

data Invitation { name: UserName, email: Text, role: Role }

Invitation is backend.Change {
  fn save(self, staff: Staff, edit db: State, edit tx: Tx) {
    claim identical(db, State { ..old db, names: db.names })

    member = password_reset.invite(edit tx, @email, members.as_staff(staff), database)
    members.set_role(edit tx, member.id, @role.rank(), members.as_staff(staff), database)
    db.names.put(member.id, @name)
  }
}

// Removes someone who hasn't accepted, which ends their link and frees their address.
export mutation withdraw(staff: Staff, edit db: State, edit tx: Tx, id: Text) {
  claim every posting: Posting { posting.1 == id or plainly.agree_on(old db, db, posting) }

  if id == tx.user_id {
    fail calls.forbidden("You've already accepted your invitation.")
  }

  members.withdraw_invitation(edit tx, id, members.as_staff(staff), database)
  db.names.remove(id)
  call_off_visits(edit db, id)
  for posting in db.distributors.all().keys() {
    if posting.1 == id { db.distributors.remove(posting) }
  }
}

export mutation set_role(staff: Staff, edit db: State, edit tx: Tx, id: Text, role: Role) {
  claim identical(db, old db)

  members.set_role(edit tx, id, role.rank(), members.as_staff(staff), database)
}

// For someone who has left. They're signed out and can't sign in, and their interviews stay.
export mutation set_disabled(
  staff: Staff,
  edit db: State,
  edit tx: Tx,
  id: Text,
  is_disabled: Bool,
) {
  claim every posting: Posting { posting.1 == id or plainly.agree_on(old db, db, posting) }

  // So their interviews go on counting as they did.
  claim identical(db, State { ..old db, visits: db.visits })

  if is_disabled {
    members.disable(edit tx, id, members.as_staff(staff), database)
    call_off_visits(edit db, id)
  } else {
    members.enable(edit tx, id, members.as_staff(staff), database)
  }
}

// Otherwise a village would seem to be waiting for someone who isn't coming.
fn call_off_visits(edit db: State, worker_id: Str) {
  for posting in db.visits.all().keys() {
    if posting.1 == worker_id { db.visits.remove(posting) }
  }
}
