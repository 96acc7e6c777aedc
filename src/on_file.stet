// What the saved rows say of a nomination. The claims compare the code with this, so it mustn't
// call access.stet. None of it runs.
import server/private_rows { Private }
import ../share/tally { Answer, Supporter, Tally }
import ./rows { Verdict }
import ./state { State }

pub spec fn said(db: State, candidate: Str, member: Str, verdict: Verdict) -> Bool {
  db.replies.row((candidate, member)) is some(reply)
    and reply.verdict == Private(candidate, verdict)
}

spec fn answer(db: State, candidate: Str, member: Str) -> Answer {
  if said(db, candidate, member, :confirmed) { return :confirmed }
  if said(db, candidate, member, :denied) { :denied } else { :waiting }
}

// Each name once, with its branch on the register and its answer for this candidate.
pub spec fn supporters(db: State, candidate: Str, named: Set<Text>) -> [Supporter] {
  named.keys().map(member => Supporter {
    member,
    branch: db.members.row(member)?.branch else "",
    answer: answer(db, candidate, member),
  })
}

pub spec fn tally(db: State, candidate: Str, named: Set<Text>) -> Tally {
  Tally.of(db.election.requirements, supporters(db, candidate, named))
}
