// What the server saves, and the rules that every change has to follow. Rows are held in memory,
// and each change is synced to a log on disk before the reply is sent.
import server/members
import server/private_rows { Private }
import server/saved_state
import server/store
import ../share/roles { Role }
import ../share/tally { Requirements }
import ./access
import ./rows { Election, Entry, Hold, Link, Member, Miss, Name, Nomination, Phone, Reply }

// With no branches there can be no members, so nothing is judged by these requirements until an
// officer has saved their own.
const new_election = Election {
  title: "Council election",
  requirements: Requirements { heads: 10, branches: 3 },
  branches: [],
  names_close: none,
}

pub data MemberIndexes { branch: store.Index<Text> }

pub MemberIndexes is store.Indexes<Text, Member> {
  fn add_keys(edit self, _number: Text, member: Member) { @branch.add(member.branch) }
}

// Only access.stet can look inside a private row.
pub type State {
  pub election: Election = new_election,

  // By account id. Show these to others, and not email addresses.
  pub names: store.Table<Text, Name> = store.Table(),

  pub links: store.Table<Text, Link> = store.Table(),  // by account id

  // By membership number, which is also a phone number's owner.
  pub members: store.Table<Text, Member, store.InMemory, MemberIndexes> = store.Table(),
  pub phones: store.Table<Text, Private<Phone>> = store.Table(),

  // By the candidate's membership number, so a candidate has only one.
  pub nominations: store.Table<Text, Nomination> = store.Table(),

  // By candidate and supporter, so a member has only one answer for each candidate.
  pub replies: store.Table<(Text, Text), Reply> = store.Table(),

  pub holds: store.Table<Text, Hold> = store.Table(),           // by member
  pub misses: store.Table<(Text, Text), Miss> = store.Table(),  // by member and then in order

  // By subject and then in order. Each row is owned by its subject.
  pub history: store.Table<(Text, Text), Private<Entry>> = store.Table(),
}

pub State is store.Tables

pub const database = saved_state.Database<State>.new()

// Users sign in with an email address that they've shown is theirs. Their session is in a cookie.
pub const store_options: saved_state.Options = saved_state.Options {
  members: members.Options {
    token_transport: :cookie,
    names: :confirmed_emails,
    top_role: Role.officer.rank,  // so that an officer who leaves can be removed by another
  },
}

pub State is saved_state.Stored {
  keeps_members = true
  keeps_jobs = true
  staff_role = Role.officer.rank  // Only an officer may call an export that takes `Staff`.

  // This runs after every change. If a rule is broken, nothing is saved. Each `proved require` has
  // `stet prove` show that no mutation breaks that rule. state.tests breaks each on purpose.
  fn rules(before: State, after: State, edit tx: saved_state.Tx) {
    State {
      election,
      names,
      links,
      members: register,
      phones,
      nominations,
      replies,
      holds,
      misses,
      history,
    } = after

    is_officer = tx.role >= Role.officer.rank

    only_own_name = names.all_changes(before.names, (account_id, _, _) => account_id == tx.user_id)
    tx.guard_rule("only an officer sets someone else's name", only_own_name or is_officer)

    kept_election = tx.keeps_rule(
      "only an officer sets up the election",
      is_officer or election == before.election,
    )
    proved require kept_election

    is_same_register = register.all_changes(before.members, (_, _, _) => false)
      and phones.all_changes(before.phones, (_, _, _) => false)
    kept_register =
      tx.keeps_rule("only an officer keeps the register", is_officer or is_same_register)
    proved require kept_register

    is_linked_by_other = links.all_changes(before.links, (account_id, was, _) => {
      is_officer and (account_id != tx.user_id or was is none)
    })

    tx.guard_rule(
      "only an officer links an account, and never changes their own link",
      is_linked_by_other,
    )

    is_managed_fairly = nominations.all_changes(before.nominations, (candidate, was, now) => {
      is_officer and now is not none and (was is none or before.is_impartial(tx.user_id, candidate))
    })

    kept_management = tx.keeps_rule(
      "only an officer changes a nomination, and not one that names them",
      is_managed_fairly,
    )
    proved require kept_management

    is_declared_rightly = nominations.all_changes(before.nominations, (candidate, was, now) => {
      decided = now else return true
      was?.status == decided.status or before.bears_out(candidate, decided)
    })

    kept_declarations = tx.keeps_rule(
      "a nomination is declared valid if it qualifies, and invalid if it doesn't",
      is_declared_rightly,
    )
    proved require kept_declarations

    are_open = nominations.all_changes(before.nominations, (_, was, now) => {
      was is none or was?.status == :open or was?.supporters == now?.supporters
    })
      and replies.all_changes(
        before.replies,
        (key, _, _) => before.nominations.get(key.0)?.status == :open,
      )

    tx.guard_rule("a decided nomination's names and answers don't change", are_open)

    is_in_time = election.takes_names(tx.now)
      or nominations.all_changes(before.nominations, (_, was, now) => {
        was is some(earlier) and now is some(later) and earlier.supporters.has_all(later.supporters)
      })

    tx.guard_rule("no name is added after names close", is_in_time)

    is_scrutineer = tx.role >= Role.scrutineer.rank
    is_recorded_fairly = replies.all_changes(before.replies, (key, was, now) => {
      reply = now else return true
      is_scrutineer
        and before.is_impartial(tx.user_id, key.0)
        and reply.by == tx.user_id
        and was is none
    })

    kept_recording = tx.keeps_rule(
      "an answer is recorded once, by a scrutineer whom the nomination doesn't name",
      is_recorded_fairly,
    )
    proved require kept_recording

    is_removed_fairly = replies.all_changes(before.replies, (key, was, _) => {
      reply = was else return true
      (is_scrutineer and before.is_impartial(tx.user_id, key.0))
        or not after.is_impartial(reply.by, key.0)
    })

    tx.guard_rule(
      "an answer is only taken back by someone who could have recorded it",
      is_removed_fairly,
    )

    are_own_calls = holds.all_new_values(
      before.holds,
      it => it.by,
      by => by == tx.user_id and is_scrutineer,
    )
      and misses.all_new_values(
        before.misses,
        it => it.by,
        by => by == tx.user_id and is_scrutineer,
      )
    tx.guard_rule("calls are made by scrutineers, in their own names", are_own_calls)

    is_recorded = nominations.all_changes(before.nominations, (candidate, _, _) => {
      history.count_under(candidate) > before.history.count_under(candidate)
    })
      and replies.all_changes(before.replies, (key, _, _) => {
        history.count_under(key.0) > before.history.count_under(key.0)
      })

    tx.guard_rule("every change to a nomination adds to its history", is_recorded)

    kept_history =
      tx.keeps_rule("history is never changed", history.all_old_rows(before.history, _ => false))
    proved require kept_history
  }

  // These hold of all the rows. They're checked after every change, and when a new release starts.
  fn invariants(before: State, after: State, edit checks: saved_state.Checks) {
    branches = after.election.branches
    has_branch = after.members.all_new_values(
      before.members,
      it => it.branch,
      it => branches.has(it),
    ) and before.election.branches.all(it => branches.has(it) or after.members_in(it) == 0)
    checks.guard_rule("a member's branch is one of the election's", has_branch)

    // An election has few enough nominations to go through them all each time.
    nominations = after.nominations.all().to_list()
    names_members = nominations.all(((candidate, it)) => {
      after.members.has(candidate)
        and it.supporters.all(number => number != candidate and after.members.has(number))
    })

    checks.guard_rule("a nomination is a member's, and is backed by other members", names_members)

    are_named = nominations.all(((candidate, it)) => {
      after.replies.all().under(candidate).keys().all(key => it.supporters.has(key.1))
    })

    checks.guard_rule("a name that has an answer stays on the nomination", are_named)

    are_impartial = nominations.all(((candidate, _)) => {
      recorders = Set.of(after.replies.all().under(candidate).map(row => row.value().by))
      recorders.all(account_id => after.is_impartial(account_id, candidate))
    })

    checks.guard_rule(
      "no answer stands if whoever recorded it is named on the nomination",
      are_impartial,
    )

    // Counting panics if a supporter isn't on the register.
    are_borne_out =
      not names_members or nominations.all(((candidate, it)) => after.bears_out(candidate, it))
    checks.guard_rule("a declaration stays true", are_borne_out)
  }
}

pub fn State.members_in(self, branch: Str) -> Int { @members.count_by(it => it.branch, branch) }

// access.stet works this out in its own way, and the proofs compare the two.
fn State.is_impartial(self, account_id: Str, candidate: Str) -> Bool {
  nomination = @nominations.get(candidate) else return false
  match @links.get(account_id) {
    some(:member(number)) => number != candidate and not nomination.supporters.has(number)
    some(:outsider) => true
    none => false
  }
}

fn State.bears_out(self, candidate: Str, nomination: Nomination) -> Bool {
  match nomination.status {
    :valid => access.tally_of(self, candidate, nomination.supporters).qualifies()
    :invalid => not access.tally_of(self, candidate, nomination.supporters).qualifies()
    :open | :withdrawn => true
  }
}
