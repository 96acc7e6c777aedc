// What the tally promises, however the remaining calls go. None of this runs.
import ../share/tally { Requirements, Support, Supporter, Tally, stake, support }

// Whether a supporter counts in the end, if the members in `will_confirm` say yes when they're
// called, and nobody else does.
spec fn backs(supporter: Supporter, will_confirm: [Text]) -> Bool {
  supporter.answer == :confirmed
    or (supporter.answer == :waiting and will_confirm.has(supporter.member))
}

spec fn in_the_end(supporters: [Supporter], will_confirm: [Text]) -> Support {
  support(supporters, it => backs(it, will_confirm))
}

spec fn meets(backing: Support, needed: Requirements) -> Bool {
  backing.heads >= needed.heads and backing.branches.size >= needed.branches
}

// A nomination qualifies exactly when its confirmed supporters meet both counts.
pub proof fn qualifying_takes_both_counts(
  needed: Requirements,
  supporters: [Supporter],
  branches: [Text],
) {
  // `branches` lists the confirmed supporters' branches, once each.
  require branches.all_distinct(branch => branch)
  require every supporter in supporters {
    if supporter.answer == :confirmed { branches.has(supporter.branch) }
  }

  require every branch in branches {
    any supporter in supporters {
      supporter.answer == :confirmed and supporter.branch == branch
    }
  }

  claim Tally.of(needed, supporters).qualifies()
    == (supporters.count(it => it.answer == :confirmed) >= needed.heads
      and branches.size >= needed.branches)

  counted = Tally.of(needed, supporters).confirmed.branches
  no_more_than(counted, branches)
  no_more_than(branches, counted)
}

// No candidate is sent for more names while the ones that they gave could be enough.
pub proof fn short_means_no_way_to_qualify(
  needed: Requirements,
  supporters: [Supporter],
  will_confirm: [Text],
) {
  require Tally.of(needed, supporters).is_short()
  claim not meets(in_the_end(supporters, will_confirm), needed)

  extra_heads(supporters, it => backs(it, will_confirm), it => it.answer != :denied)
  no_more_than(
    in_the_end(supporters, will_confirm).branches,
    Tally.of(needed, supporters).possible.branches,
  )
}

// No candidate is left waiting on calls that can't be enough.
pub proof fn not_short_means_a_way_to_qualify(
  needed: Requirements,
  supporters: [Supporter],
  everyone: [Text],
) {
  require not Tally.of(needed, supporters).is_short()
  require every supporter in supporters { everyone.has(supporter.member) }
  claim meets(in_the_end(supporters, everyone), needed)

  extra_heads(supporters, it => it.answer != :denied, it => backs(it, everyone))
  no_more_than(
    Tally.of(needed, supporters).possible.branches,
    in_the_end(supporters, everyone).branches,
  )
}

// No candidate loses by a call that was left off the list. Whatever the others say, a nomination
// that would qualify with that supporter's yes qualifies without it too.
pub proof fn skipped_call_costs_nothing(
  needed: Requirements,
  supporters: [Supporter],
  skipped: Supporter,
  others: [Text],
  with_them: [Text],
) {
  require supporters.has(skipped) and supporters.all_distinct(it => it.member)
  require stake(Tally.of(needed, supporters), supporters, skipped) is none
  require with_them == others + [skipped.member]
  require meets(in_the_end(supporters, with_them), needed)
  claim meets(in_the_end(supporters, others), needed)

  now = Tally.of(needed, supporters)
  without = in_the_end(supporters, others)
  if now.is_short() {
    short_means_no_way_to_qualify(needed, supporters, with_them)
  } else if now.qualifies() {
    extra_heads(supporters, it => it.answer == :confirmed, it => backs(it, others))
    no_more_than(now.confirmed.branches, without.branches)
  } else if skipped.answer != :waiting {
    extra_heads(supporters, it => backs(it, with_them), it => backs(it, others))
    no_more_than(in_the_end(supporters, with_them).branches, without.branches)
  } else {
    // Their branch is already covered, so the others supply every missing branch.
    no_more_than(in_the_end(supporters, with_them).branches, without.branches)
    each_new_branch_is_a_new_head(needed, supporters, others)
  }
}

proof fn each_new_branch_is_a_new_head(
  needed: Requirements,
  supporters: [Supporter],
  will_confirm: [Text],
) {
  spec now = Tally.of(needed, supporters).confirmed
  spec later = in_the_end(supporters, will_confirm)
  claim later.branches.size - now.branches.size <= later.heads - now.heads

  extra_heads(supporters, it => it.answer == :confirmed, it => backs(it, will_confirm))
  newcomers = supporters.filter(it => backs(it, will_confirm) and it.answer != :confirmed)
  no_more_than(later.branches, now.branches + newcomers.map(it => it.branch))
}

proof fn no_more_than(some_branches: [Text], all_branches: [Text]) {
  require some_branches.all_distinct(branch => branch)
  require every branch in some_branches { all_branches.has(branch) }
  claim some_branches.size <= all_branches.size

  pigeonhole(some_branches, branch => branch, all_branches)
}

proof fn extra_heads(
  supporters: [Supporter],
  fewer: fn(Supporter) -> Bool,
  more: fn(Supporter) -> Bool,
) {
  require every supporter in supporters {
    if fewer(supporter) { more(supporter) }
  }

  claim supporters.count(more)
    == supporters.count(fewer) + supporters.count(it => more(it) and not fewer(it))

  if supporters.size > 0 { extra_heads(supporters[1..], fewer, more) }
}
