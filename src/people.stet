// What returning officers do to accounts. They can demote or disable each other, but not
// themselves, so one is always left. Each change goes in the election's history.
//
// Nothing here sets a password or an address, since whoever can do that can sign in as anyone, and
// read what's private to them. People choose their own passwords, by a link that's mailed to them.
import calls { Edit }
import fields
import server/backend { After, Staff, Tx }
import server/members
import server/password_reset
import ../share/roles { Role }
import ./account
import ./account_mail
import ./history
import ./links { LinkedAccount }
import ./rows { Name }
import ./state { database, State }

// If the role went to whoever joined first, a stranger could take over a new server. If no officer
// can sign in, a new ADMIN_EMAIL adds another, who can then disable the old ones.
pub fn add_first_officer() {
  members.add_admin_from_env_with(
    "ADMIN_EMAIL",
    "ADMIN_PASSWORD",
    database,
    Role.officer.rank,
    (draft, officer) => { draft.state.names.insert(officer.id, "Returning officer") },
  )
}

pub data Person {
  key id: Text,
  name: Name,
  email: Text,
  role: Role,
  is_invited: Bool,
  is_disabled: Bool,
  is_me: Bool,
  link: LinkedAccount,
}

pub Person is fields.Fields

export query list(staff: Staff) -> List<Person> {
  database.members().list().items.map(member => Person {
    id: member.id,
    name: database.state().names.get(member.id) else panic("every account has a name"),
    email: member.name,
    role: roles.with_rank(member.role),
    is_invited: member.invited,
    is_disabled: member.disabled,
    is_me: member.id == staff.id,
    link: links.shown(database.state(), member.id),
  })
}

// Adds an account, mails them a link, and gives its id. Until they've used it, inviting them again
// sends a new one. Checking the mail settings needs a port, which a transaction can't use. So this
// returns `After`, and Invitation's `save` is the transaction.
export mutation invite(_: Staff, name: Name, email: Text, role: Role) -> After<Invitation, Text> {
  account_mail.check_can_send()
  After(Invitation { name, email, role })
}

data Invitation { name: Name, email: Text, role: Role }

Invitation is backend.Change {
  fn save(self, staff: Staff, edit db: State, edit tx: Tx) -> Text {
    member = password_reset.invite(edit tx, @email, members.as_staff(staff), database)
    members.set_role(edit tx, member.id, @role.rank, members.as_staff(staff), database)
    db.names.put(member.id, @name)
    note(edit db, edit tx, "Invited {@name} ({member.name}) as a {@role.title.lower_ascii()}.")
    member.id
  }
}

// Removes someone who hasn't accepted, which ends their link and frees their address.
export mutation withdraw(staff: Staff, edit db: State, edit tx: Tx, id: Text) {
  members.withdraw_invitation(edit tx, id, members.as_staff(staff), database)
  note(edit db, edit tx, "Withdrew the invitation of {account.name_of(db, id)}.")
  db.names.remove(id)
  db.links.remove(id)
}

export mutation rename(
  _: Staff,
  edit db: State,
  edit tx: Tx,
  id: Text,
  change: Edit<Name>,
) -> Name {
  was = db.names.get(id) else fail calls.not_found("That account has been removed.")
  name = change.over(was)
  if name != was {
    note(edit db, edit tx, "Renamed the account of {was} to {name}.")
  }

  db.names.put(id, name)
  name
}

export mutation set_role(staff: Staff, edit db: State, edit tx: Tx, id: Text, role: Role) {
  members.set_role(edit tx, id, role.rank, members.as_staff(staff), database)
  note(edit db, edit tx, "Made {account.name_of(db, id)} a {role.title.lower_ascii()}.")
}

// For someone who has left. They're signed out and can't sign in, and their rows stay.
export mutation set_disabled(
  staff: Staff,
  edit db: State,
  edit tx: Tx,
  id: Text,
  is_disabled: Bool,
) {
  if is_disabled {
    members.disable(edit tx, id, members.as_staff(staff), database)
    note(edit db, edit tx, "Disabled the account of {account.name_of(db, id)}.")
  } else {
    members.enable(edit tx, id, members.as_staff(staff), database)
    note(edit db, edit tx, "Enabled the account of {account.name_of(db, id)}.")
  }
}

fn note(edit db: State, edit tx: Tx, text: Str) {
  history.add(edit db, edit tx, history.of_election, text)
}
