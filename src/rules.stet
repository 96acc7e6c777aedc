// What each of the rules in state.stet tests. `before` and `after` are the State on either side of
// one change.
import server/saved_state { Tx }
import ../share/roles { Role }
import ./access
import ./history
import ./register
import ./rows { Try }
import ./state { State }
import ./tries

fn is_officer(tx: Tx) -> Bool { tx.role >= Role.officer.rank }
fn is_scrutineer(tx: Tx) -> Bool { tx.role >= Role.scrutineer.rank }

// access.stet works this out in its own way, and the proofs compare the two.
fn is_impartial(db: State, account_id: Str, candidate: Str) -> Bool {
  nomination = db.nominations.get(candidate) else return false
  match db.links.get(account_id) {
    some(:member(number)) => number != candidate and not nomination.supporters.has(number)
    some(:outsider) => true
    none => false
  }
}

fn may_check(db: State, tx: Tx, candidate: Str) -> Bool {
  is_scrutineer(tx) and is_impartial(db, tx.user_id, candidate)
}

fn qualifies(db: State, candidate: Str) -> Bool {
  nomination = db.nominations.get(candidate) else return false
  access.tally_of(db, candidate, nomination.supporters).qualifies()
}

// ## Setting up

pub fn named_by_officer(before: State, after: State, tx: Tx) -> Bool {
  is_officer(tx) or after.names.all_changes(before.names, (id, _, _) => id == tx.user_id)
}

pub fn set_up_by_officer(before: State, after: State, tx: Tx) -> Bool {
  is_officer(tx) or after.election == before.election
}

pub fn terms_set_impartially(before: State, after: State, tx: Tx) -> Bool {
  (was, now, caller) = (before.election, after.election, tx.user_id)
  (now.requirements == was.requirements and now.names_close == was.names_close)
    or before.nominations.all().keys().all(candidate => is_impartial(before, caller, candidate))
}

pub fn registered_by_officer(before: State, after: State, tx: Tx) -> Bool {
  is_officer(tx) or is_same_register(before, after)
}

fn is_same_register(before: State, after: State) -> Bool {
  after.members.all_changes(before.members, (_, _, _) => false)
    and after.phones.all_changes(before.phones, (_, _, _) => false)
}

// Someone else may be given their number.
pub fn removed_wholly(before: State, after: State) -> Bool {
  after.members.all_changes(before.members, (number, _, now) => {
    now is not none
      or not (after.phones.has(number)
        or after.holds.has(number)
        or after.misses.count_under(number) > 0)
  })
}

pub fn linked_by_another(before: State, after: State, tx: Tx) -> Bool {
  after.links.all_changes(before.links, (account_id, was, _) => {
    is_officer(tx) and (account_id != tx.user_id or was is none)
  })
}

// An account's first link is let off, or a lone officer who is named could never bring in another.
pub fn freed_impartially(before: State, after: State, tx: Tx) -> Bool {
  after.links.all_changes(before.links, (account_id, was, _) => {
    was is none or before.nominations.all().keys().all(candidate => {
      may_check(before, tx, candidate)
        or is_impartial(before, account_id, candidate)
        or not is_impartial(after, account_id, candidate)
    })
  })
}

// ## Nominations

pub fn managed_impartially(before: State, after: State, tx: Tx) -> Bool {
  after.nominations.all_changes(before.nominations, (candidate, was, now) => {
    is_officer(tx)
      and now is not none
      and (was is none or is_impartial(before, tx.user_id, candidate))
  })
}

pub fn amended_impartially(before: State, after: State, tx: Tx) -> Bool {
  // These are the two ways in which a change is proved to keep it.
  claim if identical(after.members, before.members) and identical(after.phones, before.phones) {
    result
  }

  claim if register.amendments_are_impartial(before, after, tx.user_id) { result }

  if is_same_register(before, after) { return true }
  caller = tx.user_id
  before.nominations.all().to_list().all(((candidate, it)) => {
    is_impartial(before, caller, candidate) or it.supporters.all(named => {
      after.members.get(named) == before.members.get(named)
        and after.phones.get(named) == before.phones.get(named)
    })
  })
}

pub fn renamed_impartially(before: State, after: State, tx: Tx) -> Bool {
  // These are the two ways in which a change is proved to keep it.
  claim if identical(after.members, before.members) { result }
  claim if register.amendments_are_impartial(before, after, tx.user_id) { result }

  caller = tx.user_id
  before.nominations.all().keys().all(candidate => {
    after.members.get(candidate)?.name == before.members.get(candidate)?.name
      or is_impartial(before, caller, candidate)
  })
}

pub fn named_in_time(before: State, after: State, tx: Tx) -> Bool {
  if after.election.takes_names(tx.now) { return true }
  after.nominations.all_changes(before.nominations, (_, was, now) => {
    was is some(earlier) and now is some(later) and earlier.supporters.has_all(later.supporters)
  })
}

pub fn struck_fairly(before: State, after: State, tx: Tx) -> Bool {
  is_open_to_names = before.election.takes_names(tx.now)
  after.nominations.all_changes(before.nominations, (candidate, was, now) => {
    (some(earlier), some(later)) = (was, now) else return true
    earlier.supporters.all(named => {
      later.supporters.has(named)
        or (is_open_to_names and not tries.is_not_reached(before, candidate, named))
    })
  })
}

// ## Decisions

pub fn valid_only_if_qualified(before: State, after: State) -> Bool {
  after.nominations.all_changes(before.nominations, (candidate, was, now) => {
    now?.status != :valid or was?.status == :valid or qualifies(before, candidate)
  })
}

pub fn invalid_only_after_closing(before: State, after: State, tx: Tx) -> Bool {
  if before.election.names_close is some(closing) and closing <= tx.now { return true }
  after.nominations.all_changes(before.nominations, (_, was, now) => {
    now?.status != :invalid or was?.status == :invalid
  })
}

// This isn't among the invariants, since earlier releases saved declarations that break it.
pub fn invalid_only_if_short(before: State, after: State) -> Bool {
  after.nominations.all_changes(before.nominations, (candidate, was, now) => {
    decided = now else return true
    decided.status != :invalid
      or was?.status == :invalid
      or access.tally_of(before, candidate, decided.supporters).is_short()
  })
}

// An earlier release may have left names open, and its other settings can still be saved.
pub fn names_stay_closed(before: State, after: State, tx: Tx) -> Bool {
  after.election.names_close == before.election.names_close
    or (after.election.names_close is some(closing) and closing <= tx.now)
    or after.nominations.all().values().all(it => it.status != :invalid)
}

pub fn requirements_stay(before: State, after: State) -> Bool {
  after.election.requirements == before.election.requirements
    or before.nominations.all().values().all(it => it.status is :open | :withdrawn)
}

pub fn decided_stay_fixed(before: State, after: State) -> Bool {
  names_stay = after.nominations.all_changes(before.nominations, (_, was, now) => {
    was is none or was?.status == :open or was?.supporters == now?.supporters
  })

  names_stay and after.replies.all_changes(before.replies, (key, _, _) => {
    (before.nominations.get(key.0)?.status else :open) == :open
  })
}

// ## Calls and answers

pub fn recorded_impartially(before: State, after: State, tx: Tx) -> Bool {
  (caller, has_role) = (tx.user_id, is_scrutineer(tx))
  after.replies.all_changes(before.replies, (key, was, now) => {
    reply = now else return true
    has_role and is_impartial(before, caller, key.0) and reply.by == caller and was is none
  })
}

// That includes setting an answer aside, by naming its recorder or changing their link. A proof
// starts from any rows at all, so this lets off an answer that `recorders_impartial` already
// forbids.
pub fn taken_back_impartially(before: State, after: State, tx: Tx) -> Bool {
  after.replies.all_changes(before.replies, (key, was, _) => {
    reply = was else return true
    may_check(before, tx, key.0) or not is_impartial(before, reply.by, key.0)
  })
}

pub fn called_in_own_name(before: State, after: State, tx: Tx) -> Bool {
  after.holds.all_new_values(before.holds, it => it.by, by => is_own_call(tx, by))
    and after.misses.all_new_values(before.misses, it => it.by, by => is_own_call(tx, by))
    and after.requests.all_new_values(before.requests, it => it.by, by => is_own_call(tx, by))
    and after.tries.all_changes(before.tries, (_, was, now) => {
      earlier = Set.of(calls_in(was))
      calls_in(now).all(it => earlier.has(it) or (is_own_call(tx, it.0) and it.1 == tx.now))
    })
}

fn is_own_call(tx: Tx, by: Str) -> Bool { is_scrutineer(tx) and by == tx.user_id }

pub fn misses_removed_by_caller(before: State, after: State, tx: Tx) -> Bool {
  after.misses.all_changes(before.misses, (key, was, now) => {
    miss = was else return true
    now is none and (is_own_call(tx, miss.by) or not after.members.has(key.0))
  })
}

// An earlier release's tries don't say which call they are, so this can't test those.
pub fn tries_go_with_misses(before: State, after: State) -> Bool {
  after.misses.all_changes(before.misses, (key, _, now) => {
    now is not none or after.nominations.all().keys().all(candidate => {
      made = after.tries.get((candidate, key.0)) else return true
      made.all(it => it.miss_id != key.1 or it.lapse is not none)
    })
  })
}

pub fn misses_removed_harmlessly(before: State, after: State) -> Bool {
  if after.misses.all_changes(before.misses, (_, _, now) => now is not none) { return true }
  after.replies.all_changes(before.replies, (_, _, _) => false)
    and after.tries.all_changes(before.tries, (key, _, _) => {
      tries.is_not_reached(before, key.0, key.1) or not tries.is_not_reached(after, key.0, key.1)
    })
}

// ## Tries

// Who made each try and when, whether or not it has lapsed.
fn calls_in(made: List<Try>?) -> List<(Text, Moment)> { (made else []).map(it => (it.by, it.at)) }

// As with answers, this lets off tries that `tries_stand` already forbids.
pub fn tried_impartially(before: State, after: State, tx: Tx) -> Bool {
  after.tries.all_changes(before.tries, (key, was, _) => {
    may_check(before, tx, key.0)
      or (was is some(made)
        and made.any(it => it.lapse is none and not is_impartial(before, it.by, key.0)))
  })
}

pub fn decided_tries_stay(before: State, after: State) -> Bool {
  effort_stays = after.nominations.all_changes(before.nominations, (candidate, _, now) => {
    now?.status == :open or now?.decided_under == tries.effort_for(before, candidate)
  })

  effort_stays and after.tries.all_changes(before.tries, (key, was, now) => {
    after.nominations.read(key.0, it => it.status) == :open or calls_in(was) == calls_in(now)
  })
}

// ## History

// Reopening can move someone too, and `all_in_history` covers that.
pub fn moves_in_history(before: State, after: State) -> Bool {
  (after.election.requirements == before.election.requirements
      or after.tries.all().keys().all(key => is_any_move_noted(before, after, key.0, key.1)))
    and after.tries.all_changes(before.tries, (key, _, _) => {
      is_any_move_noted(before, after, key.0, key.1)
    })
}

fn is_any_move_noted(before: State, after: State, candidate: Str, member: Str) -> Bool {
  tries.is_not_reached(before, candidate, member) == tries.is_not_reached(after, candidate, member)
    or has_grown(before, after, candidate)
}

pub fn all_in_history(before: State, after: State) -> Bool {
  after.nominations.all_changes(before.nominations, (key, _, _) => has_grown(before, after, key))
    and after.replies.all_changes(before.replies, (key, _, _) => has_grown(before, after, key.0))
}

// A new account's name is let off, since the server adds its first officer by itself.
pub fn setup_in_history(before: State, after: State, tx: Tx) -> Bool {
  has_grown(before, after, history.of_election)
    or (after.election == before.election
      and after.links.all_changes(before.links, (_, was, now) => was == now)
      and after.names.all_changes(before.names, (_, was, now) => was is none or was == now)
      and tx.members.new_roles().is_empty())
}

// An import adds a line of its own, so it isn't enough that the history has grown.
pub fn register_in_history(before: State, after: State) -> Bool {
  var changed = 0
  _ = after.members.all_changes(before.members, (_, was, now) => {
    changed += match (was, now) {
      (none, _) => 0
      (some(_), none) => 1
      (some(earlier), some(later)) =>
        Int(earlier.name != later.name) + Int(earlier.branch != later.branch)
    }

    true
  })

  _ = after.phones.all_changes(before.phones, (number, _, _) => {
    changed += Int(before.members.has(number) and after.members.has(number))
    true
  })

  subject = history.of_election
  changed == 0
    or after.history.count_under(subject) - before.history.count_under(subject) >= changed
}

fn has_grown(before: State, after: State, subject: Str) -> Bool {
  after.history.count_under(subject) > before.history.count_under(subject)
}

pub fn history_stays(before: State, after: State) -> Bool {
  claim if history.is_kept(before, after) { result }  // This is how a change is proved to keep it.

  after.history.all_old_rows(before.history, _ => false)
}

// ## Invariants
// An election has few enough nominations to go through them all after each change.

pub fn members_have_branches(before: State, after: State) -> Bool {
  listed = after.election.branches
  after.members.all_new_values(before.members, it => it.branch, it => listed.has(it))
    and before.election.branches.all(it => listed.has(it) or after.members_in(it) == 0)
}

pub fn only_members_named(db: State) -> Bool {
  db.nominations.all().to_list().all(((candidate, it)) => {
    db.members.has(candidate)
      and it.supporters.all(named => named != candidate and db.members.has(named))
  })
}

pub fn only_named_answer(db: State) -> Bool {
  db.nominations.all().to_list().all(((candidate, it)) => {
    db.replies.all().under(candidate).keys().all(key => it.supporters.has(key.1))
  })
}

pub fn recorders_impartial(db: State) -> Bool {
  db.nominations.all().keys().all(candidate => {
    recorders = Set.of(db.replies.all().under(candidate).map(row => row.value().by))
    recorders.all(account_id => is_impartial(db, account_id, candidate))
  })
}

// The candidates whose tries a change could bear on. Going through everyone's would slow each save.
pub fn with_tries_at_stake(before: State, after: State) -> Set<Text> {
  if not after.links.all_changes(before.links, (_, _, _) => false) {
    return Set.of(after.tries.all().keys().map(key => key.0))
  }

  var candidates = Set<Text>()
  _ = after.nominations.all_changes(before.nominations, (key, _, _) => {
    candidates.add(key)
    true
  })

  _ = after.replies.all_changes(before.replies, (key, _, _) => {
    candidates.add(key.0)
    true
  })

  _ = after.tries.all_changes(before.tries, (key, _, _) => {
    candidates.add(key.0)
    true
  })

  candidates
}

pub fn only_unanswered_tried(db: State, candidate: Str) -> Bool {
  db.tries.all().under(candidate).keys().all(key => {
    db.nominations.read(candidate, it => it.supporters.has(key.1)) == true
      and not db.replies.has(key)
  })
}

pub fn tries_stand(db: State, candidate: Str) -> Bool {
  if db.nominations.read(candidate, it => it.status) != :open { return true }
  made = db.tries.all().under(candidate).values().flat_map(it => it)
  made.all(it => it.lapse is none)
    and Set.of(made.map(it => it.by)).all(account_id => is_impartial(db, account_id, candidate))
}

pub fn declarations_hold(db: State) -> Bool {
  db.nominations.all().to_list().all(((candidate, it)) => match it.status {
    :valid => qualifies(db, candidate)
    :invalid => not qualifies(db, candidate)
    :open | :withdrawn => true
  })
}
