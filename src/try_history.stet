// The lines that a nomination's history gains when tries move a supporter between "Yet to answer"
// and "Not reached".
import server/backend { Tx }
import ../share/tally { Effort }
import ../share/wording
import ./account
import ./history
import ./register
import ./rows { Try }
import ./state { State }

pub fn note_not_reached(edit db: State, edit tx: Tx, candidate: Str, member: Str, why: Str) {
  history.add(edit db, edit tx, candidate, "{register.label(db, member)} is not reached, {why}.")
}

pub fn note_waiting(edit db: State, edit tx: Tx, candidate: Str, member: Str, why: Str) {
  text: Text = "{register.label(db, member)} is yet to answer again, {why}."
  history.add(edit db, edit tx, candidate, text)
}

pub fn note_trying_again(edit db: State, edit tx: Tx, candidate: Str, member: Str, reason: Str) {
  text: Text = "{register.label(db, member)} is yet to answer, and will be tried again: {reason}"
  history.add(edit db, edit tx, candidate, text)
}

// ## Why they moved

pub fn after_enough(effort: Effort) -> Text { "after {wording.effort(effort)}" }

pub fn since_required(effort: Effort) -> Text {
  "since the election now requires {wording.effort(effort)}"
}

pub fn since_lapsed(db: State, made: [Try]) -> Text {
  if made.any(it => it.lapse == :new_phone) { return "since their phone number changed" }
  var reasons = List<Text>()
  if made.any(it => it.lapse == :removed) { reasons.push("a missed call was removed") }
  callers = Set.of(made.filter(it => it.lapse == :caller_named).map(it => it.by))
  if not callers.is_empty() {
    names = callers.map(it => account.name_of(db, it)).join(", ")
    reasons.push("the tries made by anyone named on this nomination ({names}) were set aside")
  }

  "since {reasons.join(" and ")}"
}
