// How a nomination's supporters are counted, and which calls could still change the outcome.

pub const max_names = 500

pub type Required = Int where 1 <= it <= max_names, "Choose a number from 1 to 500."

pub type TryCount = Int where 1 <= it <= 10, "Choose a number from 1 to 10."
pub type Hours = Int where 0 <= it <= 72, "Choose a number from 0 to 72."

// How hard the scrutineers have to try before they give up on a supporter.
pub data Effort { tries: TryCount = 3, hours_between: Hours = 1 }

// A nomination needs `heads` confirmed supporters, from `branches` different branches.
pub data Requirements { heads: Required, branches: Required, effort: Effort = Effort {} }

pub type Answer = confirmed | waiting | not_reached | denied

// Someone who's not reached counts as unable to confirm, unless they ring back.
pub fn Answer.could_count(self) -> Bool { self is :confirmed | :waiting }

// Someone who is named on a nomination. `member` is their membership number.
pub data Supporter { member: Text, branch: Text, answer: Answer }

// What some of the supporters add up to.
pub data Support { heads: Size, branches: List<Text> }

pub fn support(supporters: [Supporter], counts: pure fn(Supporter) -> Bool) -> Support {
  claim result.heads == supporters.count(counts)
  claim result.branches.all_distinct(branch => branch)
  claim every supporter in supporters {
    if counts(supporter) { result.branches.has(supporter.branch) }
  }

  claim every branch in result.branches {
    any supporter in supporters { counts(supporter) and supporter.branch == branch }
  }

  var branches = List<Text>()
  for supporter in supporters {
    if counts(supporter) and not branches.has(supporter.branch) { branches.push(supporter.branch) }
  }

  // Any other order would hint at which of the names had confirmed.
  Support { heads: supporters.count(counts), branches: branches.sorted() }
}

// How far some support is from the requirements.
pub data Gap { heads: Int, branches: Int }

fn Support.gap(self, needed: Requirements) -> Gap {
  Gap { heads: max(0, needed.heads - @heads), branches: max(0, needed.branches - @branches.size) }
}

// The fewest people who could close the gap. Someone from a new branch is a new head too.
pub fn Gap.people(self) -> Int { max(@heads, @branches) }

// `possible` is the support that there'd be if everyone who is yet to answer said yes.
pub data Tally {
  needed: Requirements,
  named: Size,
  not_reached: Size,
  confirmed: Support,
  possible: Support,
}

pub fn Tally.of(needed: Requirements, supporters: [Supporter]) -> Tally {
  Tally {
    needed,
    named: supporters.size,
    not_reached: supporters.count(it => it.answer == :not_reached),
    confirmed: support(supporters, it => it.answer == :confirmed),
    possible: support(supporters, it => it.answer.could_count()),
  }
}

pub fn Tally.waiting(self) -> Int { @possible.heads - @confirmed.heads }
pub fn Tally.denied(self) -> Int { @named - @possible.heads - @not_reached }

// The confirmations that are still needed.
pub fn Tally.to_confirm(self) -> Gap { @confirmed.gap(@needed) }

// The names that the candidate would have to add, however well the remaining calls go.
pub fn Tally.shortfall(self) -> Gap { @possible.gap(@needed) }

pub fn Tally.qualifies(self) -> Bool { @to_confirm().people() == 0 }
pub fn Tally.is_short(self) -> Bool { @shortfall().people() > 0 }

// Whether the answer of a waiting supporter from `branch` could still decide the outcome.
pub fn Tally.needs_call(self, branch: Str) -> Bool {
  if @qualifies() or @is_short() { return false }

  // Once the missing branches are bound to bring enough heads with them, another head from a branch
  // that's already covered makes no difference.
  gap = @to_confirm()
  gap.heads > gap.branches or not @confirmed.branches.has(branch)
}

// What hangs on a call, from the most pressing to the least.
pub table Stake | label: Str {
  decides       | "Decides it either way"
  completes     | "A yes qualifies it"
  essential     | "A no leaves it short"
  new_branch    | "Adds a branch"
  one_more      | "Adds to the count"
}

// Gives none if there's no need to call them. `tally` is that of `supporters`.
pub fn stake(tally: Tally, supporters: [Supporter], called: Supporter) -> Stake? {
  if called.answer != :waiting or not tally.needs_call(called.branch) { return none }
  in_their_branch = supporters.count(it => it.branch == called.branch and it.answer.could_count())
  stake_for(
    is_last: tally.to_confirm().people() == 1,
    is_essential: tally.possible.heads == tally.needed.heads
      or (tally.possible.branches.size == tally.needed.branches and in_their_branch == 1),
    adds_branch: tally.to_confirm().branches > 0
      and not tally.confirmed.branches.has(called.branch),
  )
}

table stake_for(is_last: Bool, is_essential: Bool, adds_branch: Bool) -> Stake {
  true  | true  | _     => :decides
  true  | false | _     => :completes
  false | true  | _     => :essential
  false | false | true  => :new_branch
  false | false | false => :one_more
}
