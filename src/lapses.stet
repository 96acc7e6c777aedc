// Tries that stop counting. Each is first marked as lapsed, and is dropped when its nomination
// catches up. An open nomination does that at once, and a decided one when it's reopened.
import server/backend { Tx }
import ../share/tally { Effort }
import ./access
import ./history
import ./register
import ./rows { Try }
import ./state { State }
import ./tries { are_enough, is_open, made_on }
import ./try_history
import ./try_proofs { differ_only_for, differ_only_if_maker_named, differ_only_on }

// The tries so far were made to a number that may have been wrong.
pub fn restart_for_new_phone(edit db: State, edit tx: Tx, member: Str) {
  claim differ_only_for(old db, db, member) and history.only_nominations_gained(old db, db)

  for candidate in register.backed_by(db, member) {
    invariant differ_only_for(old db, db, member) and history.only_nominations_gained(old db, db)

    made = db.tries.get((candidate, member)) else continue
    db.tries.put((candidate, member), made.map(it => Try { ..it, lapse: :new_phone }))
    catch_up_on(edit db, edit tx, candidate, member, db.election.requirements.effort)
  }
}

// Someone may make tries and only then be named on the nomination, or be linked to a member who is.
pub fn set_aside_if_maker_named(edit db: State, edit tx: Tx, candidate: Str) {
  claim differ_only_if_maker_named(db, (old db).tries) and differ_only_on(old db, db, candidate)
  claim history.is_kept(old db, db)

  nomination = db.nominations.get(candidate) else return
  for ((_, member), made) in db.tries.all().under(candidate).to_list() {
    invariant differ_only_if_maker_named(db, (old db).tries)
      and differ_only_on(old db, db, candidate)
    invariant history.is_kept(old db, db)

    marked = made.map(it => {
      is_by_named = it.lapse is none and access.is_involved(db, it.by, candidate, nomination)
      if is_by_named { Try { ..it, lapse: :caller_named } } else { it }
    })

    if marked == made { continue }
    db.tries.put((candidate, member), marked)
    catch_up_on(edit db, edit tx, candidate, member, db.election.requirements.effort)
  }
}

// Brings a nomination up to date, if it's open. `was` is what it has been judged by until now.
pub fn catch_up(edit db: State, edit tx: Tx, candidate: Str, was: Effort) {
  claim differ_only_on(old db, db, candidate)

  for (_, member) in db.tries.all().under(candidate).keys() {
    invariant differ_only_on(old db, db, candidate)

    catch_up_on(edit db, edit tx, candidate, member, was)
  }
}

// The same for one supporter. The history says so if that moves them.
pub fn catch_up_on(edit db: State, edit tx: Tx, candidate: Str, member: Str, was: Effort) {
  require candidate != history.of_election
  claim db.tries.differs_only_at((old db).tries, (candidate, member))
  claim made_on(db, candidate, member) == made_on(old db, candidate, member)
    or made_on(db, candidate, member) == unlapsed(made_on(old db, candidate, member))
  claim history.only_nominations_gained(old db, db)

  if not is_open(db, candidate) { return }
  (made, effort) = (made_on(db, candidate, member), db.election.requirements.effort)
  kept = unlapsed(made)
  if kept.is_empty() {
    db.tries.remove((candidate, member))
  } else if kept.size < made.size {
    db.tries.put((candidate, member), kept)
  }

  if are_enough(kept, effort) == are_enough(made, was) { return }
  why = if are_enough(kept, was) == are_enough(made, was) {
    try_history.since_required(effort)
  } else {
    try_history.since_lapsed(db, made)
  }

  if are_enough(kept, effort) {
    try_history.note_not_reached(edit db, edit tx, candidate, member, why)
  } else {
    try_history.note_waiting(edit db, edit tx, candidate, member, why)
  }
}

pub fn unlapsed(made: [Try]) -> List<Try> { made.filter(it => it.lapse is none) }
