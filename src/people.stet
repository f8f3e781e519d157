// What masons and admins do to people's accounts. A mason invites and disables builders. Only an
// admin gives a role, renames someone or enables an account. access.stet has the exact rules.
//
// Nothing here sets a password or an address, since whoever can do that can sign in as anyone, and
// read what's private to them. People choose their own passwords, by a link that's mailed to them.
import calls { Edit }
import server/backend { After, Staff, Tx }
import server/members
import server/password_reset
import ./access { Offers }
import ./account { UserName }
import ./account_mail
import ./roles { Role }
import ./state { database, State }

// If the role went to whoever joined first, a stranger could take over a new server. If no admin
// can sign in, a new ADMIN_EMAIL adds another, who can then disable the old ones.
pub fn add_first_admin() {
  members.add_admin_from_env_with(
    "ADMIN_EMAIL",
    "ADMIN_PASSWORD",
    database,
    Role.admin.rank(),
    (draft, admin) => { draft.state.names.insert(admin.id, "Admin") },
  )
}

pub data Person {
  key id: Text,
  name: Text,
  email: Text,
  role: Role,
  is_invited: Bool,
  is_disabled: Bool,
  offers: Offers,
}

export query list(staff: Staff) -> List<Person> {
  database.members().list().items.map(member => Person {
    id: member.id,
    name: account.name_of(database.state(), member.id),
    email: member.name,
    role: roles.with_rank(member.role),
    is_invited: member.invited,
    is_disabled: member.disabled,
    offers: access.offers_for(staff, member),
  })
}

export query roles_to_invite(staff: Staff) -> List<Role> { access.roles_to_invite(staff) }

// Adds a member, and mails them a link. Until they've used it, inviting them again sends a new one.
// Checking the mail settings needs a port, which a transaction can't use. So this returns `After`,
// and Invitation's `save` is the transaction.
export mutation invite(_: Staff, name: UserName, email: Text, role: Role) -> After<Invitation, ()> {
  account_mail.check_can_send()
  After(Invitation { name, email, role })
}

data Invitation { name: UserName, email: Text, role: Role }

Invitation is backend.Change {
  fn save(self, staff: Staff, edit db: State, edit tx: Tx) {
    access.check_may(staff, :invite(@role))
    member = password_reset.invite(edit tx, @email, members.as_staff(staff), database)
    members.set_role(edit tx, member.id, @role.rank(), members.as_staff(staff), database)
    db.names.put(member.id, @name)
  }
}

// Removes someone who hasn't accepted, which ends their link and frees their address.
export mutation withdraw(staff: Staff, edit db: State, edit tx: Tx, id: Text) {
  claim if succeeds and (old tx).members.get(id) is some(member) and member.disabled {
    staff.role >= Role.admin.rank()
  }

  access.check_may(staff, :withdraw(is_disabled: tx.members.get(id)?.disabled == true))
  members.withdraw_invitation(edit tx, id, members.as_staff(staff), database)
  if db.names.get(id) is some(name) { db.withdrawn_names.put(id, name) }
  db.names.remove(id)
}

export mutation set_role(staff: Staff, edit _db: State, edit tx: Tx, id: Text, role: Role) {
  access.check_may(staff, :set_role)
  members.set_role(edit tx, id, role.rank(), members.as_staff(staff), database)
}

pub data Naming { name: UserName }

export mutation rename(staff: Staff, edit db: State, id: Text, change: Edit<Naming>) -> Naming {
  claim if succeeds {
    staff.role >= Role.admin.rank() and db.names.row(id) == result.name
  }

  // No namesake, tower, tally or diary line changes.
  claim db.names.differs_only_at((old db).names, id)
  claim identical(db, State { ..old db, names: db.names })

  access.check_may(staff, :rename)
  name = db.names.get(id) else fail calls.not_found("There's no such person.")
  naming = change.over(Naming { name })
  db.names.put(id, naming.name)
  naming
}

// For someone who has left or is banned. They're signed out and can't sign in, and their rows stay.
export mutation set_disabled(
  staff: Staff,
  edit _db: State,
  edit tx: Tx,
  id: Text,
  is_disabled: Bool,
) {
  claim if staff.role < Role.admin.rank() { members.enable never called }

  if is_disabled {
    access.check_may(staff, :disable)
    members.disable(edit tx, id, members.as_staff(staff), database)
  } else {
    access.check_may(staff, :enable)
    members.enable(edit tx, id, members.as_staff(staff), database)
  }
}
