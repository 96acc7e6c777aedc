// Giving up on supporters who can't be reached. Only their tries are saved, and whether those are
// enough is worked out each time.
import server/backend { Tx }
import ../share/tally { Effort, Hours }
import ../share/wording
import ./access { Viewer }
import ./history
import ./register
import ./rows { Try }
import ./state { State }

// The times of the tries that count.
fn counted(made: [Try], hours_between: Hours) -> List<Moment> {
  var times = List<Moment>()
  for it in made {
    if times.last() is some(last) and it.at < last + 1h * hours_between { continue }
    times.push(it.at)
  }

  times
}

pub fn are_enough(made: [Try], effort: Effort) -> Bool {
  counted(made, effort.hours_between).size >= effort.tries
}

pub fn made_on(db: State, candidate: Str, member: Str) -> List<Try> {
  db.tries.get((candidate, member)) else []
}

// ## What's shown

// How far the scrutineers have got with someone who is yet to answer. `next_counts` is none if a
// try would count now.
pub data Tried { counted: Int, needed: Int, next_counts: Moment? }

pub fn shown(db: State, now: Moment, candidate: Str, member: Str) -> Tried {
  effort = db.election.requirements.effort
  times = counted(made_on(db, candidate, member), effort.hours_between)
  next = times.last().map(last => last + 1h * effort.hours_between)
  Tried {
    counted: times.size,
    needed: effort.tries,
    next_counts: if next is some(it) and now < it { it } else { none },
  }
}

// ## Changes

// A missed call is a try on each nomination for which the caller could have recorded an answer.
pub fn add(edit db: State, edit tx: Tx, caller: Viewer, member: Str) {
  effort = db.election.requirements.effort
  for (candidate, nomination) in access.nominations(db, caller, :check) {
    if nomination.status != :open
        or not nomination.supporters.has(member)
        or db.replies.has((candidate, member)) {
      continue
    }

    earlier = made_on(db, candidate, member)
    made = earlier + [Try { by: tx.user_id, at: tx.now }]
    db.tries.put((candidate, member), made)
    if are_enough(made, effort) and not are_enough(earlier, effort) {
      note_not_reached(edit db, edit tx, candidate, member, "after {wording.effort(effort)}")
    }
  }
}

fn note_not_reached(edit db: State, edit tx: Tx, candidate: Str, member: Str, why: Str) {
  history.add(edit db, edit tx, candidate, "{register.label(db, member)} is not reached, {why}.")
}
