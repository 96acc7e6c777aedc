// What the saved rows say of a nomination. The claims compare the code with this, so it mustn't
// call access.stet or tries.stet. None of it runs.
import server/private_rows { Private }
import ../share/tally { Answer, Effort, Supporter, Tally }
import ./rows { Try, Verdict }
import ./state { State }

pub spec fn said(db: State, candidate: Str, member: Str, verdict: Verdict) -> Bool {
  db.replies.row((candidate, member)) is some(reply)
    and reply.verdict == Private(candidate, verdict)
}

// The first try counts, and then each that comes at least the set hours after the last that
// counted.
pub spec fn counting(made: [Try], hours: Int) -> [Moment] {
  latest = made.last() else return []
  earlier = counting(made[..made.size - 1], hours)
  is_due = earlier.is_empty() or (latest.at - earlier[earlier.size - 1]).ms() >= hours * 3_600_000
  if is_due { earlier + [latest.at] } else { earlier }
}

// An open nomination goes by the settings as they are now.
spec fn effort(db: State, candidate: Str) -> Effort {
  if db.nominations.row(candidate) is some(it) and it.status != :open { return it.decided_under }
  db.election.requirements.effort
}

pub spec fn has_enough_tries(db: State, candidate: Str, member: Str) -> Bool {
  needed = effort(db, candidate)
  db.tries.row((candidate, member)) is some(made)
    and counting(made, needed.hours_between).size >= needed.tries
}

pub spec fn answer(db: State, candidate: Str, member: Str) -> Answer {
  if said(db, candidate, member, :confirmed) { return :confirmed }
  if said(db, candidate, member, :denied) { return :denied }
  if has_enough_tries(db, candidate, member) { :not_reached } else { :waiting }
}

// Each name once, with its branch on the register and its answer for this candidate.
pub spec fn supporters(db: State, candidate: Str, named: Set<Text>) -> [Supporter] {
  named.keys().map(member => Supporter {
    member,
    branch: db.members.row(member)?.branch else "",
    answer: answer(db, candidate, member),
  })
}

pub spec fn tally(db: State, candidate: Str, named: Set<Text>) -> Tally {
  Tally.of(db.election.requirements, supporters(db, candidate, named))
}
