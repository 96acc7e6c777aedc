// What the returning officer declares of a nomination. Each takes the nomination as they saw it, so
// nothing is decided from a screen that's out of date.
import calls { Seen }
import server/backend { Tx }
import ../share/standing { Status }
import ./access
import ./history
import ./lapses
import ./nominations { Summary }
import ./rows { Nomination, Reason }
import ./state { State }
import ./tries

export mutation declare_valid(edit db: State, edit tx: Tx, seen: Seen<Summary>) {
  (candidate, nomination) = (seen.value.candidate, undecided(db, tx, seen))
  tally = access.tally_of(db, candidate, nomination.supporters)
  if not tally.qualifies() {
    fail calls.invalid(
      "Its confirmed supporters don't meet both the head count and the branch count."
    )
  }

  heads = tally.confirmed.heads.with_noun("confirmed supporter", "confirmed supporters")
  branches = tally.confirmed.branches.size.with_noun("branch", "branches")
  set_status(
    edit db,
    edit tx,
    candidate,
    nomination,
    :valid,
    "Declared it valid, with {heads} from {branches}.",
  )
}

export mutation declare_invalid(edit db: State, edit tx: Tx, seen: Seen<Summary>, reason: Reason) {
  (candidate, nomination) = (seen.value.candidate, undecided(db, tx, seen))
  tally = access.tally_of(db, candidate, nomination.supporters)
  if tally.qualifies() {
    fail calls.invalid("It meets the requirements, so it can't be declared invalid.")
  }

  if db.election.takes_names(tx.now) {
    fail calls.invalid("Names haven't closed, so the candidate could still qualify.")
  }

  if not tally.is_short() {
    fail calls.invalid("It could still qualify, if the remaining calls went well.")
  }

  set_status(edit db, edit tx, candidate, nomination, :invalid, "Declared it invalid: {reason}")
}

export mutation withdraw(edit db: State, edit tx: Tx, seen: Seen<Summary>, reason: Reason) {
  nomination = as_seen(db, tx, seen)
  if nomination.status == :withdrawn { fail calls.invalid("It has already been withdrawn.") }
  set_status(
    edit db,
    edit tx,
    seen.value.candidate,
    nomination,
    :withdrawn,
    "Marked it as withdrawn: {reason}",
  )
}

export mutation reopen(edit db: State, edit tx: Tx, seen: Seen<Summary>, reason: Reason) {
  nomination = as_seen(db, tx, seen)
  if nomination.status == :open { fail calls.invalid("It's already open.") }
  set_status(edit db, edit tx, seen.value.candidate, nomination, :open, "Reopened it: {reason}")
  lapses.catch_up(edit db, edit tx, seen.value.candidate, nomination.decided_under)
}

fn as_seen(db: State, tx: Tx, seen: Seen<Summary>) -> Nomination {
  (officer, candidate) = (access.actor(db, tx), seen.value.candidate)
  nomination = access.nomination(db, officer, candidate, :manage)
  seen.check_unchanged(nominations.summary(db, officer, tx.now, candidate, nomination))
  nomination
}

fn undecided(db: State, tx: Tx, seen: Seen<Summary>) -> Nomination {
  nomination = as_seen(db, tx, seen)
  if nomination.status != :open { fail calls.invalid("It has already been decided.") }
  nomination
}

fn set_status(
  edit db: State,
  edit tx: Tx,
  candidate: Str,
  nomination: Nomination,
  status: Status,
  text: Str,
) {
  decided_under = tries.effort_for(db, candidate)
  db.nominations.put(candidate, Nomination { ..nomination, status, decided_under })
  history.add(edit db, edit tx, candidate, text)
}
