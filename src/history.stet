// The record of who did what, and when.
import system
import server/backend { Tx }
import server/private_rows { Private }
import ./access { Viewer }
import ./account
import ./rows { Entry }
import ./state { State }

// The subject of whatever isn't about one nomination.
pub const of_election = ""

pub fn add(edit db: State, edit tx: Tx, subject: Str, text: Str) {
  claim is_kept(old db, db)
  claim db.history.count_in(:under(subject)) == (old db).history.count_in(:under(subject)) + 1
  claim if subject != of_election { only_nominations_gained(old db, db) }

  entry = Entry { at: tx.now, by: tx.user_id, text, by_name: account.name_of(db, tx.user_id) }
  db.history.insert((subject, tx.new_id()), Private(subject, entry))
}

// Every line is still there, and the election's history has no more.
pub spec fn only_nominations_gained(before: State, after: State) -> Bool {
  after.history.count_in(:under(of_election)) == before.history.count_in(:under(of_election))
    and is_kept(before, after)
}

pub spec fn is_kept(before: State, after: State) -> Bool {
  every key: (Text, Text) {
    before.history.row(key) is none or after.history.row(key) == before.history.row(key)
  }
}

// `by` is a name.
pub data Event { at: Moment, by: Text, text: Text }

pub fn shown(db: State, viewer: Viewer, subject: Str, count: Int = system.no_limit) -> List<Event> {
  access.history_of(db, viewer, subject, count).map(entry => {
    Event { at: entry.at, by: entry.by_name else account.name_of(db, entry.by), text: entry.text }
  })
}
