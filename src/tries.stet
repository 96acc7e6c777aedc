// Whether a supporter has been tried enough to be "Not reached". Only their tries are saved, and
// that's worked out each time. missed_calls.stet adds tries, and lapses.stet drops them.
import calls { Seen }
import fields
import server/backend { Tx }
import ../share/tally { Effort, Hours }
import ./access
import ./on_file
import ./rows { Reason, Try }
import ./state { State }
import ./try_history

// The times of the tries that count.
fn counted(made: [Try], hours_between: Hours) -> List<Moment> {
  claim result == on_file.counting(made, hours_between)

  // Nobody is given up on by calls that weren't made, or that came in a rush.
  claim result.size <= made.size and every time in result { made.any(it => it.at == time) }
  claim every i in 1..result.size { result[i] - result[i - 1] >= 1h * hours_between }

  var times = List<Moment>()
  for done, it in made {
    invariant times == on_file.counting(made[..done], hours_between)

    if times.last() is some(last) and it.at - last < 1h * hours_between { continue }
    times.push(it.at)
  }

  times
}

pub fn are_enough(made: [Try], effort: Effort) -> Bool {
  counted(made, effort.hours_between).size >= effort.tries
}

pub fn made_on(db: State, candidate: Str, member: Str) -> List<Try> {
  db.tries.get((candidate, member)) else []
}

pub fn is_open(db: State, candidate: Str) -> Bool {
  db.nominations.read(candidate, it => it.status) == :open
}

pub fn effort_for(db: State, candidate: Str) -> Effort {
  if is_open(db, candidate) { return db.election.requirements.effort }
  db.nominations.read(candidate, it => it.decided_under) else db.election.requirements.effort
}

pub fn is_not_reached(db: State, candidate: Str, member: Str) -> Bool {
  claim result == on_file.has_enough_tries(db, candidate, member)

  are_enough(made_on(db, candidate, member), effort_for(db, candidate))
}

// ## What's shown

// How far the scrutineers have got with someone who is yet to answer. `next_counts` is none if a
// try would count now, or the nomination isn't open.
pub data Tried { counted: Int, needed: Int, next_counts: Moment? }

pub fn shown(db: State, now: Moment, candidate: Str, member: Str) -> Tried {
  effort = effort_for(db, candidate)
  times = counted(made_on(db, candidate, member), effort.hours_between)
  next = times.last().map(last => last + 1h * effort.hours_between)
  Tried {
    counted: times.size,
    needed: effort.tries,
    next_counts: if next is some(it) and now < it and is_open(db, candidate) { it } else { none },
  }
}

// What "Try again" is pressed on.
pub data NotReached { candidate: Text, member: Text, last_tried: Moment }

pub NotReached is fields.Fields

pub fn not_reached(db: State, candidate: Str, member: Str) -> NotReached? {
  if not is_not_reached(db, candidate, member) { return none }
  NotReached { candidate, member, last_tried: (try made_on(db, candidate, member).last()).at }
}

// ## Trying again

export mutation try_again(edit db: State, edit tx: Tx, seen: Seen<NotReached>, reason: Reason) {
  (candidate, member) = (seen.value.candidate, seen.value.member)
  _ = access.open_nomination(db, access.actor(db, tx), candidate, :check)
  current = not_reached(db, candidate, member)
    else fail calls.invalid("Only a supporter who's “Not reached” can be tried again.")
  seen.check_unchanged(current)
  db.tries.remove((candidate, member))
  try_history.note_trying_again(edit db, edit tx, candidate, member, reason)
}
