// What the server saves, and the rules that every change has to follow. Rows are held in memory,
// and each change is synced to a log on disk before the reply is sent.
import server/members
import server/private_rows { Private }
import server/saved_state
import server/store
import ../share/roles { Role }
import ../share/tally { Requirements }
import ./rows { Election, Entry, Name }

// With no branches there can be no members, so nothing is judged by these requirements until an
// officer has saved their own.
const new_election = Election {
  title: "Council election",
  requirements: Requirements { heads: 10, branches: 3 },
  branches: [],
  names_close: none,
}

// Only access.stet can look inside a private row.
pub type State {
  pub election: Election = new_election,

  // By account id. Show these to others, and not email addresses.
  pub names: store.Table<Text, Name> = store.Table(),

  // By subject and then in order. Each row is owned by its subject.
  pub history: store.Table<(Text, Text), Private<Entry>> = store.Table(),
}

pub State is store.Tables

pub const database = saved_state.Database<State>.new()

// Users sign in with an email address that they've shown is theirs. Their session is in a cookie.
pub const store_options: saved_state.Options = saved_state.Options {
  members: members.Options {
    token_transport: :cookie,
    names: :confirmed_emails,
    top_role: Role.officer.rank,  // so that an officer who leaves can be removed by another
  },
}

pub State is saved_state.Stored {
  keeps_members = true
  keeps_jobs = true
  staff_role = Role.officer.rank  // Only an officer may call an export that takes `Staff`.

  // This runs after every change. If a rule is broken, nothing is saved. Each `proved require` has
  // `stet prove` show that no mutation breaks that rule. state.tests breaks each on purpose.
  fn rules(before: State, after: State, edit tx: saved_state.Tx) {
    State { election, names, history } = after
    is_officer = tx.role >= Role.officer.rank

    only_own_name = names.all_changes(before.names, (account_id, _, _) => account_id == tx.user_id)
    tx.guard_rule("only an officer sets someone else's name", only_own_name or is_officer)

    kept_election = tx.keeps_rule(
      "only an officer sets up the election",
      is_officer or election == before.election,
    )
    proved require kept_election

    kept_history =
      tx.keeps_rule("history is never changed", history.all_old_rows(before.history, _ => false))
    proved require kept_history
  }
}
