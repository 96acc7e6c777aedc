// The sentences that say where a nomination stands.
import ./standing { Standing }
import ./tally { Effort, Gap, Requirements, Support, Tally }

pub fn required(needed: Requirements) -> Text { from_branches(needed.heads, needed.branches) }
pub fn support(given: Support) -> Text { from_branches(given.heads, given.branches.size) }

fn from_branches(heads: Int, branches: Int) -> Text {
  "{heads.with_noun("supporter", "supporters")} from {branches.with_noun("branch", "branches")}"
}

pub fn effort(needed: Effort) -> Text {
  hours = needed.hours_between.with_noun("hour", "hours")
  "{needed.tries.with_noun("try", "tries")}, with {hours} between tries"
}

pub fn more_names(gap: Gap) -> Text { more(gap, "more name", "more names") }

fn more(gap: Gap, one: Str, several: Str) -> Text {
  people = gap.people().with_noun(one, several)
  if gap.branches == 0 { return people }
  if gap.people() == 1 { return "{people}, from a new branch" }
  "{people}, covering {gap.branches.with_noun("new branch", "new branches")}"
}

pub fn totals(tally: Tally) -> Text {
  "{tally.named} named: {tally.confirmed.heads} confirmed, {tally.denied()} denied, {tally.not_reached} not reached, {tally.waiting()} yet to answer"
}

pub fn not_reached(tally: Tally) -> Text {
  "{tally.not_reached.with_noun("supporter wasn't", "supporters weren't")} reached."
}

pub fn outlook(standing: Standing, tally: Tally) -> Text {
  match standing {
    :ready => "Meets both the head count and the branch count."
    :checking => "Needs {more(tally.to_confirm(), "more confirmation", "more confirmations")}."
    :needs_names => "Must give at least {more_names(tally.shortfall())}."
    :cannot_qualify => "Would need {more_names(tally.shortfall())}, but names have closed."
    :valid => "Goes forward to the ballot."
    :invalid => "Didn't meet the requirements."
    :withdrawn => "Is no longer standing."
  }
}
