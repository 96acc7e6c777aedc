// Giving up on supporters who can't be reached. Only their tries are saved, and whether those are
// enough is worked out each time.
import calls { Seen }
import fields
import server/backend { Tx }
import server/store
import ../share/tally { Effort, Hours }
import ../share/wording
import ./access { Viewer }
import ./account
import ./history
import ./on_file
import ./register
import ./rows { Miss, Reason, Try }
import ./state { State }
import ./try_proofs { is_in_order, lapses_never_add, made_by_others, others_stay }

// The times of the tries that count.
fn counted(made: [Try], hours_between: Hours) -> List<Moment> {
  claim result == on_file.counting(made, hours_between)

  // Nobody is given up on by calls that weren't made, or that came in a rush.
  claim result.size <= made.size and every time in result { made.any(it => it.at == time) }
  claim every i in 1..result.size { result[i] - result[i - 1] >= 1h * hours_between }

  var times = List<Moment>()
  for done, it in made {
    invariant times == on_file.counting(made[..done], hours_between)

    if times.last() is some(last) and it.at - last < 1h * hours_between { continue }
    times.push(it.at)
  }

  times
}

pub fn are_enough(made: [Try], effort: Effort) -> Bool {
  counted(made, effort.hours_between).size >= effort.tries
}

pub fn made_on(db: State, candidate: Str, member: Str) -> List<Try> {
  db.tries.get((candidate, member)) else []
}

fn is_open(db: State, candidate: Str) -> Bool {
  db.nominations.read(candidate, it => it.status) == :open
}

pub fn effort_for(db: State, candidate: Str) -> Effort {
  if is_open(db, candidate) { return db.election.requirements.effort }
  db.nominations.read(candidate, it => it.decided_under) else db.election.requirements.effort
}

pub fn is_not_reached(db: State, candidate: Str, member: Str) -> Bool {
  claim result == on_file.has_enough_tries(db, candidate, member)

  are_enough(made_on(db, candidate, member), effort_for(db, candidate))
}

// ## What's shown

// How far the scrutineers have got with someone who is yet to answer. `next_counts` is none if a
// try would count now, or the nomination isn't open.
pub data Tried { counted: Int, needed: Int, next_counts: Moment? }

pub fn shown(db: State, now: Moment, candidate: Str, member: Str) -> Tried {
  effort = effort_for(db, candidate)
  times = counted(made_on(db, candidate, member), effort.hours_between)
  next = times.last().map(last => last + 1h * effort.hours_between)
  Tried {
    counted: times.size,
    needed: effort.tries,
    next_counts: if next is some(it) and now < it and is_open(db, candidate) { it } else { none },
  }
}

// Someone who's not reached.
pub data NotReached { candidate: Text, member: Text, last_tried: Moment }

pub NotReached is fields.Fields

pub fn not_reached(db: State, candidate: Str, member: Str) -> NotReached? {
  if not is_not_reached(db, candidate, member) { return none }
  NotReached { candidate, member, last_tried: (try made_on(db, candidate, member).last()).at }
}

// ## Changes

// A missed call is a try on each nomination for which the caller could have recorded an answer.
pub fn add(edit db: State, edit tx: Tx, caller: Viewer, member: Str, miss_id: Str) {
  claim if succeeds {
    every key: (Text, Text) {
      if key.1 == member and is_still_to_ask(old db, caller, key.0, member) {
        has_gained(old db, db, key.0, member, Try { by: tx.user_id, at: tx.now, miss_id })
      } else {
        db.tries.row(key) == (old db).tries.row(key)
      }
    }
  }

  effort = db.election.requirements.effort
  checked = access.nominations(db, caller, :check)
  for done, (candidate, nomination) in checked {
    invariant every key: (Text, Text) {
      if key.1 == member
          and is_still_to_ask(old db, caller, key.0, member)
          and any it in checked[..done] { it.0 == key.0 } {
        has_gained(old db, db, key.0, member, Try { by: tx.user_id, at: tx.now, miss_id })
      } else {
        db.tries.row(key) == (old db).tries.row(key)
      }
    }

    if nomination.status != :open
        or not nomination.supporters.has(member)
        or db.replies.has((candidate, member)) {
      continue
    }

    earlier = made_on(db, candidate, member)
    made = earlier + [Try { by: tx.user_id, at: tx.now, miss_id }]
    db.tries.put((candidate, member), made)
    if are_enough(made, effort) and not are_enough(earlier, effort) {
      note_not_reached(edit db, edit tx, candidate, member, "after {wording.effort(effort)}")
    }
  }
}

spec fn has_gained(before: State, after: State, candidate: Str, member: Str, latest: Try) -> Bool {
  after.tries.row((candidate, member)) is some(made)
    and made == made_on(before, candidate, member) + [latest]
}

spec fn is_still_to_ask(db: State, caller: Viewer, candidate: Str, member: Str) -> Bool {
  db.nominations.row(candidate) is some(it)
    and it.status == :open
    and it.supporters.has(member)
    and db.replies.row((candidate, member)) is none
    and access.is_impartial_scrutineer(caller, candidate, it)
}

// Takes away the tries that a missed call made. Any on a nomination that the caller may no longer
// check have already been set aside.
pub fn remove(edit db: State, edit tx: Tx, caller: Viewer, member: Str, miss_id: Str, miss: Miss) {
  claim keeps_others(old db, db, member, miss_id, miss)
    and differ_only_if_checked(old db, db, caller)
  claim if (old db).members.row(member) is not none and are_in_order(old db, member) { succeeds }

  effort = db.election.requirements.effort
  later_twins = db.misses.all()
    .under(member)
    .to_list()
    .count(((key, it)) => { key.1 > miss_id and it.by == miss.by and it.at == miss.at })

  checked = access.nominations(db, caller, :check)
  for done, (candidate, _) in checked {
    invariant keeps_others(old db, db, member, miss_id, miss)
    invariant differ_only_if_checked(old db, db, caller)
    invariant every it in checked[done..] {
      db.tries.row((it.0, member)) == (old db).tries.row((it.0, member))
    }

    made = made_on(db, candidate, member)
    position = position_of_try(made, miss_id, miss, later_twins) else continue
    var marked = made
    marked[position].lapse = :removed

    // Fewer tries can only count for more if their times are out of order.
    proof lapses_never_add(made, marked, effort.hours_between)
    if are_enough(unlapsed(marked), effort) and not are_enough(unlapsed(made), effort) {
      fail calls.invalid(
        "The server's clock has been set back, so without that call {register.member(db, member).name} would be “Not reached”."
      )
    }

    proof others_stay(made, marked, miss_id, miss)
    db.tries.put((candidate, member), marked)
    catch_up_on(edit db, edit tx, candidate, member, effort)
  }
}

// The tries that other missed calls made all stand as they did.
pub spec fn keeps_others(
  before: State,
  after: State,
  member: Str,
  miss_id: Str,
  miss: Miss,
) -> Bool {
  every key: (Text, Text) {
    after.tries.row(key) == before.tries.row(key)
      or (key.1 == member
        and made_by_others(made_on(after, key.0, member), miss_id, miss)
          == made_by_others(made_on(before, key.0, member), miss_id, miss))
  }
}

spec fn differ_only_if_checked(before: State, after: State, caller: Viewer) -> Bool {
  every key: (Text, Text) {
    after.tries.row(key) == before.tries.row(key) or access.may_look_inside(before, caller, key.0)
  }
}

// This is so unless the server's clock has been set back.
pub spec fn are_in_order(db: State, member: Str) -> Bool {
  every candidate: Text { is_in_order(made_on(db, candidate, member)) }
}

// An earlier release's try only says who made it and when. A call's twins are alike in both, and
// since tries start again by losing all the earlier ones, any that are left are the latest twins'.
fn position_of_try(made: [Try], miss_id: Str, miss: Miss, later_twins: Int) -> Int? {
  if made.find_where(it => it.miss_id == miss_id and it.lapse is none) is some(found) {
    return found
  }

  alike = Try { by: miss.by, at: miss.at }
  if made.count(it => it == alike) > later_twins { made.find(alike) } else { none }
}

fn unlapsed(made: [Try]) -> List<Try> { made.filter(it => it.lapse is none) }

export mutation try_again(edit db: State, edit tx: Tx, seen: Seen<NotReached>, reason: Reason) {
  (candidate, member) = (seen.value.candidate, seen.value.member)
  _ = access.open_nomination(db, access.actor(db, tx), candidate, :check)
  current = not_reached(db, candidate, member)
    else fail calls.invalid("Only a supporter who's “Not reached” can be tried again.")
  seen.check_unchanged(current)
  db.tries.remove((candidate, member))
  text: Text = "{register.label(db, member)} is yet to answer, and will be tried again: {reason}"
  history.add(edit db, edit tx, candidate, text)
}

// The tries so far were made to a number that may have been wrong.
pub fn restart_for_new_phone(edit db: State, edit tx: Tx, member: Str) {
  claim differ_only_for(old db, db, member) and history.only_nominations_gained(old db, db)

  for candidate in register.backed_by(db, member) {
    invariant differ_only_for(old db, db, member) and history.only_nominations_gained(old db, db)

    made = db.tries.get((candidate, member)) else continue
    db.tries.put((candidate, member), made.map(it => Try { ..it, lapse: :new_phone }))
    catch_up_on(edit db, edit tx, candidate, member, db.election.requirements.effort)
  }
}

spec fn differ_only_for(before: State, after: State, member: Str) -> Bool {
  every key: (Text, Text) {
    after.tries.row(key) == before.tries.row(key)
      or (key.1 == member
        and before.nominations.row(key.0) is some(it)
        and it.supporters.has(member))
  }
}

// Someone may make tries and only then be named on the nomination, or be linked to a member who is.
pub fn set_aside_if_maker_named(edit db: State, edit tx: Tx, candidate: Str) {
  claim differ_only_if_maker_named(db, (old db).tries) and differ_only_on(old db, db, candidate)
  claim history.is_kept(old db, db)

  nomination = db.nominations.get(candidate) else return
  for ((_, member), made) in db.tries.all().under(candidate).to_list() {
    invariant differ_only_if_maker_named(db, (old db).tries)
      and differ_only_on(old db, db, candidate)
    invariant history.is_kept(old db, db)

    marked = made.map(it => {
      is_by_named = it.lapse is none and access.is_involved(db, it.by, candidate, nomination)
      if is_by_named { Try { ..it, lapse: :caller_named } } else { it }
    })

    if marked == made { continue }
    db.tries.put((candidate, member), marked)
    catch_up_on(edit db, edit tx, candidate, member, db.election.requirements.effort)
  }
}

// Each supporter has their `earlier` tries, unless the nomination now names the maker of one.
pub spec fn differ_only_if_maker_named(
  db: State,
  earlier: store.Table<(Text, Text), List<Try>>,
) -> Bool {
  every key: (Text, Text) {
    db.tries.row(key) == earlier.row(key)
      or (earlier.row(key) is some(made)
        and db.nominations.row(key.0) is some(nomination)
        and made.any(it => it.lapse is none and access.is_involved(db, it.by, key.0, nomination)))
  }
}

spec fn differ_only_on(before: State, after: State, candidate: Str) -> Bool {
  every key: (Text, Text) {
    key.0 == candidate or after.tries.row(key) == before.tries.row(key)
  }
}

// Brings a nomination up to date, if it's open. `was` is what it has been judged by until now.
pub fn catch_up(edit db: State, edit tx: Tx, candidate: Str, was: Effort) {
  claim differ_only_on(old db, db, candidate)

  for (_, member) in db.tries.all().under(candidate).keys() {
    invariant differ_only_on(old db, db, candidate)

    catch_up_on(edit db, edit tx, candidate, member, was)
  }
}

fn catch_up_on(edit db: State, edit tx: Tx, candidate: Str, member: Str, was: Effort) {
  require candidate != history.of_election
  claim db.tries.differs_only_at((old db).tries, (candidate, member))
  claim made_on(db, candidate, member) == made_on(old db, candidate, member)
    or made_on(db, candidate, member) == unlapsed(made_on(old db, candidate, member))
  claim history.only_nominations_gained(old db, db)

  if not is_open(db, candidate) { return }
  (made, effort) = (made_on(db, candidate, member), db.election.requirements.effort)
  kept = unlapsed(made)
  if kept.is_empty() {
    db.tries.remove((candidate, member))
  } else if kept.size < made.size {
    db.tries.put((candidate, member), kept)
  }

  if are_enough(kept, effort) == are_enough(made, was) { return }
  why: Text = if are_enough(kept, was) == are_enough(made, was) {
    "since the election now requires {wording.effort(effort)}"
  } else {
    "since {why_lapsed(db, made)}"
  }

  if are_enough(kept, effort) {
    note_not_reached(edit db, edit tx, candidate, member, why)
  } else {
    note_waiting(edit db, edit tx, candidate, member, why)
  }
}

fn why_lapsed(db: State, made: [Try]) -> Text {
  if made.any(it => it.lapse == :new_phone) { return "their phone number changed" }
  var reasons = List<Text>()
  if made.any(it => it.lapse == :removed) { reasons.push("a missed call was removed") }
  callers = Set.of(made.filter(it => it.lapse == :caller_named).map(it => it.by))
  if not callers.is_empty() {
    names = callers.map(it => account.name_of(db, it)).join(", ")
    reasons.push("the tries made by anyone named on this nomination ({names}) were set aside")
  }

  reasons.join(" and ")
}

fn note_waiting(edit db: State, edit tx: Tx, candidate: Str, member: Str, why: Str) {
  text: Text = "{register.label(db, member)} is yet to answer again, {why}."
  history.add(edit db, edit tx, candidate, text)
}

fn note_not_reached(edit db: State, edit tx: Tx, candidate: Str, member: Str, why: Str) {
  history.add(edit db, edit tx, candidate, "{register.label(db, member)} is not reached, {why}.")
}
