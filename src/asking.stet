// Keeping track of which candidates have been asked for more names.
import calls { Seen }
import server/backend { Tx }
import ../share/tally { Gap }
import ../share/wording
import ./access
import ./account
import ./history
import ./nominations { Summary }
import ./rows { Request }
import ./state { State }

// `by` is a name.
pub data Asked { by: Text, at: Moment }

// A candidate who has since fallen further short has to be asked again.
pub fn shown(db: State, candidate: Str, shortfall: Gap) -> Asked? {
  request = try db.requests.get(candidate)
  if shortfall.heads > request.gap.heads or shortfall.branches > request.gap.branches {
    return none
  }

  Asked { by: account.name_of(db, request.by), at: request.at }
}

export mutation note(edit db: State, edit tx: Tx, seen: Seen<Summary>) {
  (caller, candidate) = (access.actor(db, tx), seen.value.candidate)
  nomination = access.open_nomination(db, caller, candidate, :check)
  summary = nominations.summary(db, caller, tx.now, candidate, nomination)
  seen.check_unchanged(summary)
  if summary.standing != :needs_names {
    fail calls.invalid("There's no need to ask {summary.name} for more names.")
  }

  gap = summary.tally.shortfall()
  db.requests.put(candidate, Request { by: tx.user_id, at: tx.now, gap })
  history.add(edit db, edit tx, candidate, "Asked the candidate for {wording.more_names(gap)}.")
}
