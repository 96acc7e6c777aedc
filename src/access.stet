// Who may see and do what. Queries and mutations ask these functions, and don't test the caller
// themselves.
import calls
import server/backend { Tx, User }
import server/private_rows
import ../share/roles { Role }
import ./history
import ./rows { Entry, Link, Phone }
import ./state { State }

// Who is asking. Only this module can make one, so nobody can ask as someone else.
pub check Viewer { pub readonly id: Text, rank: Int, link: Link? }

pub fn viewer(db: State, user: User) -> Viewer {
  Viewer { id: user.id, rank: user.role, link: db.links.get(user.id) }
}

// A mutation goes by its transaction, which is who `State.rules` goes by.
pub fn actor(db: State, tx: Tx) -> Viewer {
  Viewer { id: tx.user_id, rank: tx.role, link: db.links.get(tx.user_id) }
}

pub fn Viewer.is_officer(self) -> Bool { @rank >= Role.officer.rank }

pub fn Viewer.check_is_officer(self) {
  if not @is_officer() {
    fail calls.forbidden("Only a returning officer can do that.")
  }
}

// An officer who could change their own link could get out of being barred from a nomination.
pub fn Viewer.check_may_link(self, account_id: Str) {
  @check_is_officer()
  if account_id == @id and @link is not none {
    fail calls.forbidden("Only another returning officer can change who you are.")
  }
}

// ## Private rows

pub fn phone_of(db: State, viewer: Viewer, member: Str) -> Phone {
  claim if succeeds { viewer.rank >= Role.scrutineer.rank }

  if viewer.rank < Role.scrutineer.rank {
    fail calls.forbidden("Only scrutineers see phone numbers.")
  }

  stored = db.phones.get(member) else return ""
  stored.read(private_rows.read_as(member)) else ""
}

// Gives the newest first.
pub fn history_of(db: State, viewer: Viewer, subject: Str) -> List<Entry> {
  claim if succeeds { subject == history.of_election and viewer.is_officer() }

  if subject != history.of_election { fail calls.not_found() }
  viewer.check_is_officer()
  reader = private_rows.read_as(subject)
  db.history.all().under(subject).reversed().values().filter_map(row => copy row.read(reader))
}
