// What the server saves, and the rules that every change has to follow. Rows are held in memory,
// and each change is synced to a log on disk before the reply is sent.
import server/members
import server/private_rows { Private }
import server/saved_state
import server/store
import ../share/roles { Role }
import ../share/tally { Requirements }
import ./rows {
  Election, Entry, Hold, Link, Member, Miss, Name, Nomination, Phone, Reply, Request, Try,
}
import ./rules

// With no branches there can be no members, so nothing is judged by these requirements until an
// officer has saved their own.
const new_election = Election {
  title: "Council election",
  requirements: Requirements { heads: 10, branches: 3 },
  branches: [],
  names_close: none,
}

pub data MemberIndexes { branch: store.Index<Text> }

pub MemberIndexes is store.Indexes<Text, Member> {
  fn add_keys(edit self, _number: Text, member: Member) { @branch.add(member.branch) }
}

// Only access.stet can look inside a private row.
pub type State {
  pub election: Election = new_election,

  // By account id. Show these to others, and not email addresses.
  pub names: store.Table<Text, Name> = store.Table(),

  pub links: store.Table<Text, Link> = store.Table(),  // by account id

  // By membership number, which is also a phone number's owner.
  pub members: store.Table<Text, Member, store.InMemory, MemberIndexes> = store.Table(),
  pub phones: store.Table<Text, Private<Phone>> = store.Table(),

  // By the candidate's membership number, so a candidate has only one.
  pub nominations: store.Table<Text, Nomination> = store.Table(),

  // By candidate and supporter, so a member has only one answer for each candidate.
  pub replies: store.Table<(Text, Text), Reply> = store.Table(),

  // By candidate and supporter, with the oldest first. Unlike the misses, these can start again.
  pub tries: store.Table<(Text, Text), List<Try>> = store.Table(),

  pub requests: store.Table<Text, Request> = store.Table(),     // by candidate
  pub holds: store.Table<Text, Hold> = store.Table(),           // by member
  pub misses: store.Table<(Text, Text), Miss> = store.Table(),  // by member and then in order

  // By subject and then in order. Each row is owned by its subject.
  pub history: store.Table<(Text, Text), Private<Entry>> = store.Table(),
}

pub State is store.Tables

pub const database = saved_state.Database<State>.new()

// Users sign in with an email address that they've shown is theirs. Their session is in a cookie.
pub const store_options: saved_state.Options = saved_state.Options {
  members: members.Options {
    token_transport: :cookie,
    names: :confirmed_emails,
    top_role: Role.officer.rank,  // so that an officer who leaves can be removed by another
  },
  max_change_bytes: 1 << 30,  // for an import, and all its lines of history
}

pub State is saved_state.Stored {
  keeps_members = true
  keeps_jobs = true
  staff_role = Role.officer.rank  // Only an officer may call an export that takes `Staff`.

  // This runs after every change. If a rule is broken, nothing is saved. Each `proved require` has
  // `stet prove` show that no mutation breaks that rule. state.tests breaks each on purpose. The
  // headings and the order are those of rules.stet.
  fn rules(before: State, after: State, edit tx: saved_state.Tx) {
    // ## Setting up

    tx.guard_rule(
      "only an officer sets someone else's name",
      rules.named_by_officer(before, after, tx),
    )

    kept_election = tx.keeps_rule(
      "only an officer sets up the election",
      rules.set_up_by_officer(before, after, tx),
    )
    proved require kept_election

    kept_terms = tx.keeps_rule(
      "nobody changes the requirements or the closing time while a nomination names them",
      rules.terms_set_impartially(before, after, tx),
    )
    proved require kept_terms

    kept_register = tx.keeps_rule(
      "only an officer keeps the register",
      rules.registered_by_officer(before, after, tx),
    )
    proved require kept_register

    tx.guard_rule(
      "a member's phone number and calls are removed with them",
      rules.removed_wholly(before, after),
    )

    tx.guard_rule(
      "only an officer links an account, and never changes their own link",
      rules.linked_by_another(before, after, tx),
    )

    kept_bars = tx.keeps_rule(
      "nobody relinks an account out of being barred from a nomination that names them",
      rules.freed_impartially(before, after, tx),
    )
    proved require kept_bars

    // ## Nominations

    kept_management = tx.keeps_rule(
      "only an officer changes a nomination, and not one that names them",
      rules.managed_impartially(before, after, tx),
    )
    proved require kept_management

    kept_supporters = tx.keeps_rule(
      "nobody changes the details of a supporter of a nomination that names them",
      rules.amended_impartially(before, after, tx),
    )
    proved require kept_supporters

    kept_candidates = tx.keeps_rule(
      "nobody changes the name of the candidate on a nomination that names them",
      rules.renamed_impartially(before, after, tx),
    )
    proved require kept_candidates

    kept_closing =
      tx.keeps_rule("no name is added after names close", rules.named_in_time(before, after, tx))
    proved require kept_closing

    kept_striking = tx.keeps_rule(
      "no name is struck after names close, or while it's not reached",
      rules.struck_fairly(before, after, tx),
    )
    proved require kept_striking

    // ## Decisions

    kept_valid = tx.keeps_rule(
      "a nomination is declared valid only if it qualifies",
      rules.valid_only_if_qualified(before, after),
    )
    proved require kept_valid

    kept_invalid_timing = tx.keeps_rule(
      "a nomination isn't declared invalid until names have closed",
      rules.invalid_only_after_closing(before, after, tx),
    )
    proved require kept_invalid_timing

    kept_invalid_grounds = tx.keeps_rule(
      "a nomination isn't declared invalid while the remaining calls could qualify it",
      rules.invalid_only_if_short(before, after),
    )
    proved require kept_invalid_grounds

    kept_closed = tx.keeps_rule(
      "names don't open again while a nomination stands invalid",
      rules.names_stay_closed(before, after, tx),
    )
    proved require kept_closed

    kept_basis = tx.keeps_rule(
      "the requirements don't change while a nomination stands declared",
      rules.requirements_stay(before, after),
    )
    proved require kept_basis

    kept_decisions = tx.keeps_rule(
      "a decided nomination's names and answers don't change",
      rules.decided_stay_fixed(before, after),
    )
    proved require kept_decisions

    // ## Calls and answers

    kept_recording = tx.keeps_rule(
      "an answer is recorded once, by a scrutineer whom the nomination doesn't name",
      rules.recorded_impartially(before, after, tx),
    )
    proved require kept_recording

    kept_taking_back = tx.keeps_rule(
      "an answer is only taken back by someone who could have recorded it",
      rules.taken_back_impartially(before, after, tx),
    )
    proved require kept_taking_back

    tx.guard_rule(
      "calls are made by scrutineers, in their own names",
      rules.called_in_own_name(before, after, tx),
    )

    kept_misses = tx.keeps_rule(
      "a missed call is never edited, and is only removed by whoever recorded it or with its member",
      rules.misses_removed_by_caller(before, after, tx),
    )
    proved require kept_misses

    tx.guard_rule("a missed call's tries go with it", rules.tries_go_with_misses(before, after))

    tx.guard_rule(
      "removing a missed call changes no answer, and makes nobody not reached",
      rules.misses_removed_harmlessly(before, after),
    )

    // ## Tries

    kept_tries = tx.keeps_rule(
      "only someone who may check a nomination changes its tries",
      rules.tried_impartially(before, after, tx),
    )
    proved require kept_tries

    tx.guard_rule(
      "a decided nomination's tries count as they did",
      rules.decided_tries_stay(before, after),
    )

    // ## History

    tx.guard_rule(
      "a move between yet to answer and not reached adds to the nomination's history",
      rules.moves_in_history(before, after),
    )

    tx.guard_rule(
      "every change to a nomination adds to its history",
      rules.all_in_history(before, after),
    )

    tx.guard_rule(
      "every change to the settings, or to an account's name, role or link, adds to the election's history",
      rules.setup_in_history(before, after, tx),
    )

    tx.guard_rule(
      "each change to a member's name, branch or phone number adds a line to the election's history",
      rules.register_in_history(before, after),
    )

    kept_history = tx.keeps_rule("history is never changed", rules.history_stays(before, after))
    proved require kept_history
  }

  // These hold of all the rows. They're checked after every change, and when a new release starts.
  fn invariants(before: State, after: State, edit checks: saved_state.Checks) {
    checks.guard_rule(
      "a member's branch is one of the election's",
      rules.members_have_branches(before, after),
    )
    checks.guard_rule(
      "a name that has an answer stays on the nomination",
      rules.only_named_answer(after),
    )
    checks.guard_rule(
      "no answer stands if whoever recorded it is named on the nomination",
      rules.recorders_impartial(after),
    )

    tried = rules.with_tries_at_stake(before, after)
    checks.guard_rule(
      "only a supporter who has no answer has tries",
      tried.all(candidate => rules.only_unanswered_tried(after, candidate)),
    )
    checks.guard_rule(
      "no try counts on an open nomination if it has lapsed, or its maker is named",
      tried.all(candidate => rules.tries_stand(after, candidate)),
    )

    are_members = rules.only_members_named(after)
    checks.guard_rule("a nomination is a member's, and is backed by other members", are_members)

    // Supporters can't be counted unless they're on the register.
    if are_members {
      checks.guard_rule("a declaration stays true", rules.declarations_hold(after))
    }
  }
}

pub fn State.members_in(self, branch: Str) -> Int { @members.count_by(it => it.branch, branch) }
