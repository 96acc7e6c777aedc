// What the tally promises, however the remaining calls go. None of this runs.
import ../share/tally { Requirements, Support, Supporter, Tally, stake, support }

// Whether a supporter counts in the end, if the members in `will_confirm` say yes when they're
// called, and nobody else does.
spec fn backs(supporter: Supporter, will_confirm: [Text]) -> Bool {
  supporter.answer == :confirmed
    or (supporter.answer == :waiting and will_confirm.has(supporter.member))
}

spec fn in_the_end(supporters: [Supporter], will_confirm: [Text]) -> Support {
  support(supporters, it => backs(it, will_confirm))
}

spec fn meets(backing: Support, needed: Requirements) -> Bool {
  backing.heads >= needed.heads and backing.branches.size >= needed.branches
}

// One way that the calls could go.
spec data Ending { will_confirm: [Text] }

// Whether the other calls could go so that it qualifies with this member's yes, and not without it.
pub spec fn could_decide(needed: Requirements, supporters: [Supporter], member: Str) -> Bool {
  any ending: Ending { decides(needed, supporters, member, ending.will_confirm) }
}

spec fn decides(
  needed: Requirements,
  supporters: [Supporter],
  member: Str,
  others: [Text],
) -> Bool {
  meets(in_the_end(supporters, others + [member]), needed)
    and not meets(in_the_end(supporters, others), needed)
}

// A nomination qualifies exactly when its confirmed supporters meet both counts.
pub proof fn qualifying_takes_both_counts(
  needed: Requirements,
  supporters: [Supporter],
  branches: [Text],
) {
  // `branches` lists the confirmed supporters' branches, once each.
  require branches.all_distinct(branch => branch)
  require every supporter in supporters {
    if supporter.answer == :confirmed { branches.has(supporter.branch) }
  }

  require every branch in branches {
    any supporter in supporters {
      supporter.answer == :confirmed and supporter.branch == branch
    }
  }

  claim Tally.of(needed, supporters).qualifies()
    == (supporters.count(it => it.answer == :confirmed) >= needed.heads
      and branches.size >= needed.branches)

  counted = Tally.of(needed, supporters).confirmed.branches
  no_more_than(counted, branches)
  no_more_than(branches, counted)
}

// Giving up on supporters leaves the confirmed support as it was.
pub proof fn not_reached_never_helps(needed: Requirements, were: [Supporter], are: [Supporter]) {
  require are.size == were.size
  require every i in 0..were.size {
    are[i] == were[i]
      or (were[i].answer == :waiting and are[i] == Supporter { ..were[i], answer: :not_reached })
  }

  claim Tally.of(needed, are).qualifies() == Tally.of(needed, were).qualifies()

  (before, after) = (Tally.of(needed, were).confirmed, Tally.of(needed, are).confirmed)
  no_more_than(before.branches, after.branches)
  no_more_than(after.branches, before.branches)
}

// Each total is of just those with that answer, so one who's not reached is never a denial.
pub proof fn totals_keep_answers_apart(needed: Requirements, supporters: [Supporter]) {
  spec tally = Tally.of(needed, supporters)
  claim tally.denied() == supporters.count(it => it.answer == :denied)
  claim tally.not_reached == supporters.count(it => it.answer == :not_reached)
  claim tally.waiting() == supporters.count(it => it.answer == :waiting)

  if supporters.size > 0 { totals_keep_answers_apart(needed, supporters[1..]) }
}

// No candidate is sent for more names while the ones that they gave could be enough.
pub proof fn short_means_no_way_to_qualify(
  needed: Requirements,
  supporters: [Supporter],
  will_confirm: [Text],
) {
  require Tally.of(needed, supporters).is_short()
  claim not meets(in_the_end(supporters, will_confirm), needed)

  extra_heads(supporters, it => backs(it, will_confirm), it => it.answer.could_count())
  no_more_than(
    in_the_end(supporters, will_confirm).branches,
    Tally.of(needed, supporters).possible.branches,
  )
}

// No candidate is left waiting on calls that can't be enough.
pub proof fn not_short_means_a_way_to_qualify(
  needed: Requirements,
  supporters: [Supporter],
  everyone: [Text],
) {
  require not Tally.of(needed, supporters).is_short()
  require every supporter in supporters { everyone.has(supporter.member) }
  claim meets(in_the_end(supporters, everyone), needed)

  extra_heads(supporters, it => it.answer.could_count(), it => backs(it, everyone))
  no_more_than(
    Tally.of(needed, supporters).possible.branches,
    in_the_end(supporters, everyone).branches,
  )
}

// No candidate loses by a call that was left off the list. Whatever the others say, a nomination
// that would qualify with that supporter's yes qualifies without it too.
pub proof fn skipped_call_costs_nothing(
  needed: Requirements,
  supporters: [Supporter],
  skipped: Supporter,
  others: [Text],
  with_them: [Text],
) {
  require supporters.has(skipped) and supporters.all_distinct(it => it.member)
  require stake(Tally.of(needed, supporters), supporters, skipped) is none
  require with_them == others + [skipped.member]
  require meets(in_the_end(supporters, with_them), needed)
  claim meets(in_the_end(supporters, others), needed)

  now = Tally.of(needed, supporters)
  without = in_the_end(supporters, others)
  if now.is_short() {
    short_means_no_way_to_qualify(needed, supporters, with_them)
  } else if now.qualifies() {
    extra_heads(supporters, it => it.answer == :confirmed, it => backs(it, others))
    no_more_than(now.confirmed.branches, without.branches)
  } else if skipped.answer != :waiting {
    extra_heads(supporters, it => backs(it, with_them), it => backs(it, others))
    no_more_than(in_the_end(supporters, with_them).branches, without.branches)
  } else {
    // Their branch is already covered, so the others supply every missing branch.
    no_more_than(in_the_end(supporters, with_them).branches, without.branches)
    each_new_branch_is_a_new_head(needed, supporters, others)
  }
}

// Something is at stake in a call exactly when its answer could still decide the outcome.
pub proof fn stake_means_could_decide(
  needed: Requirements,
  supporters: [Supporter],
  called: Supporter,
) {
  require supporters.has(called) and supporters.all_distinct(it => it.member)
  claim (stake(Tally.of(needed, supporters), supporters, called) is not none)
    == could_decide(needed, supporters, called.member)

  now = Tally.of(needed, supporters)
  if stake(now, supporters, called) is none {
    prove every ending: Ending {
      not decides(needed, supporters, called.member, ending.will_confirm)
    } by {
      others = ending.will_confirm
      if meets(in_the_end(supporters, others + [called.member]), needed) {
        skipped_call_costs_nothing(needed, supporters, called, others, others + [called.member])
      }
    }
  } else {
    extra_heads(supporters, it => it.answer == :confirmed, it => backs(it, []))
    no_more_than(now.confirmed.branches, in_the_end(supporters, []).branches)
    no_more_than(in_the_end(supporters, []).branches, now.confirmed.branches)
    others_can_leave_it_to(needed, supporters, called, [])
  }
}

// Has the others say yes one at a time, and those from a missing branch first, until only this call
// is left to decide it.
proof fn others_can_leave_it_to(
  needed: Requirements,
  supporters: [Supporter],
  called: Supporter,
  others: [Text],
) {
  spec so_far = in_the_end(supporters, others)

  require supporters.has(called) and supporters.all_distinct(it => it.member)
  require called.answer == :waiting and not others.has(called.member)
  require not Tally.of(needed, supporters).is_short() and not meets(so_far, needed)
  require not so_far.branches.has(called.branch)
    or needed.heads - so_far.heads > needed.branches - so_far.branches.size

  claim could_decide(needed, supporters, called.member)

  decreases supporters.size - so_far.heads

  one_more_yes(supporters, others, called)
  with_them = in_the_end(supporters, others + [called.member])
  if meets(with_them, needed) {
    decided_by(needed, supporters, called.member, Ending { will_confirm: others })
  } else if with_them.branches.size < needed.branches {
    if supporters.first_where(
      it => it.answer.could_count() and not with_them.branches.has(it.branch)
    ) is some(next) {
      one_more_yes(supporters, others, next)
      others_can_leave_it_to(needed, supporters, called, others + [next.member])
    } else {
      no_more_than(Tally.of(needed, supporters).possible.branches, with_them.branches)
    }
  } else if supporters.first_where(
    it => it.answer.could_count() and not backs(it, others + [called.member])
  ) is some(next) {
    one_more_yes(supporters, others, next)
    others_can_leave_it_to(needed, supporters, called, others + [next.member])
  } else {
    extra_heads(
      supporters,
      it => it.answer.could_count(),
      it => backs(it, others + [called.member]),
    )
  }
}

proof fn decided_by(needed: Requirements, supporters: [Supporter], member: Str, ending: Ending) {
  require decides(needed, supporters, member, ending.will_confirm)
  claim could_decide(needed, supporters, member)
}

proof fn one_more_yes(supporters: [Supporter], others: [Text], next: Supporter) {
  spec was = in_the_end(supporters, others)
  spec now = in_the_end(supporters, others + [next.member])

  require supporters.has(next) and supporters.all_distinct(it => it.member)
  require next.answer == :waiting and not others.has(next.member)

  claim now.heads == was.heads + 1
  claim every branch: Text {
    now.branches.has(branch) == (was.branches.has(branch) or branch == next.branch)
  }

  claim now.branches.size == was.branches.size + Int(not was.branches.has(next.branch))

  if supporters.find(next) is some(at) {
    count_differs_at(
      supporters,
      at,
      it => backs(it, others),
      it => backs(it, others + [next.member]),
    )
  }

  prove every branch: Text {
    now.branches.has(branch) == (was.branches.has(branch) or branch == next.branch)
  }

  if was.branches.has(next.branch) {
    no_more_than(now.branches, was.branches)
    no_more_than(was.branches, now.branches)
  } else {
    no_more_than(now.branches, was.branches + [next.branch])
    no_more_than(was.branches + [next.branch], now.branches)
  }
}

proof fn each_new_branch_is_a_new_head(
  needed: Requirements,
  supporters: [Supporter],
  will_confirm: [Text],
) {
  spec now = Tally.of(needed, supporters).confirmed
  spec later = in_the_end(supporters, will_confirm)
  claim later.branches.size - now.branches.size <= later.heads - now.heads

  extra_heads(supporters, it => it.answer == :confirmed, it => backs(it, will_confirm))
  newcomers = supporters.filter(it => backs(it, will_confirm) and it.answer != :confirmed)
  no_more_than(later.branches, now.branches + newcomers.map(it => it.branch))
}

proof fn no_more_than(some_branches: [Text], all_branches: [Text]) {
  require some_branches.all_distinct(branch => branch)
  require every branch in some_branches { all_branches.has(branch) }
  claim some_branches.size <= all_branches.size

  pigeonhole(some_branches, branch => branch, all_branches)
}

proof fn extra_heads(
  supporters: [Supporter],
  fewer: fn(Supporter) -> Bool,
  more: fn(Supporter) -> Bool,
) {
  require every supporter in supporters {
    if fewer(supporter) { more(supporter) }
  }

  claim supporters.count(more)
    == supporters.count(fewer) + supporters.count(it => more(it) and not fewer(it))

  if supporters.size > 0 { extra_heads(supporters[1..], fewer, more) }
}
