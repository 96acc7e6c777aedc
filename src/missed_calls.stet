// The tries that a missed call makes, and takes with it if it's removed.
import calls
import server/backend { Tx }
import ./access { Viewer }
import ./lapses { unlapsed }
import ./register
import ./rows { Miss, Try }
import ./state { State }
import ./tries { are_enough, made_on }
import ./try_history
import ./try_proofs {
  are_in_order, differ_only_if_checked, has_gained, is_still_to_ask, keeps_others, lapses_never_add,
  others_stay,
}

// A missed call is a try on each nomination for which the caller could have recorded an answer.
pub fn add_tries(edit db: State, edit tx: Tx, caller: Viewer, member: Str, miss_id: Str) {
  claim if succeeds {
    every key: (Text, Text) {
      if key.1 == member and is_still_to_ask(old db, caller, key.0, member) {
        has_gained(old db, db, key.0, member, Try { by: tx.user_id, at: tx.now, miss_id })
      } else {
        db.tries.row(key) == (old db).tries.row(key)
      }
    }
  }

  effort = db.election.requirements.effort
  checked = access.nominations(db, caller, :check)
  for done, (candidate, nomination) in checked {
    invariant every key: (Text, Text) {
      if key.1 == member
          and is_still_to_ask(old db, caller, key.0, member)
          and any it in checked[..done] { it.0 == key.0 } {
        has_gained(old db, db, key.0, member, Try { by: tx.user_id, at: tx.now, miss_id })
      } else {
        db.tries.row(key) == (old db).tries.row(key)
      }
    }

    if nomination.status != :open
        or not nomination.supporters.has(member)
        or db.replies.has((candidate, member)) {
      continue
    }

    earlier = made_on(db, candidate, member)
    made = earlier + [Try { by: tx.user_id, at: tx.now, miss_id }]
    db.tries.put((candidate, member), made)
    if are_enough(made, effort) and not are_enough(earlier, effort) {
      why = try_history.after_enough(effort)
      try_history.note_not_reached(edit db, edit tx, candidate, member, why)
    }
  }
}

// Takes away the tries that a missed call made. Any on a nomination that the caller may no longer
// check have already been set aside.
pub fn remove_tries(
  edit db: State,
  edit tx: Tx,
  caller: Viewer,
  member: Str,
  miss_id: Str,
  miss: Miss,
) {
  claim keeps_others(old db, db, member, miss_id, miss)
    and differ_only_if_checked(old db, db, caller)
  claim if (old db).members.row(member) is not none and are_in_order(old db, member) { succeeds }

  effort = db.election.requirements.effort
  checked = access.nominations(db, caller, :check)
  for done, (candidate, _) in checked {
    invariant keeps_others(old db, db, member, miss_id, miss)
    invariant differ_only_if_checked(old db, db, caller)
    invariant every it in checked[done..] {
      db.tries.row((it.0, member)) == (old db).tries.row((it.0, member))
    }

    made = made_on(db, candidate, member)
    position = position_of_try(db, made, member, miss_id, miss) else continue
    var marked = made
    marked[position].lapse = :removed

    // Fewer tries can only count for more if their times are out of order.
    proof lapses_never_add(made, marked, effort.hours_between)
    if are_enough(unlapsed(marked), effort) and not are_enough(unlapsed(made), effort) {
      fail calls.invalid(
        "The server's clock has been set back, so without that call {register.member(db, member).name} would be “Not reached”."
      )
    }

    proof others_stay(made, marked, miss_id, miss)
    db.tries.put((candidate, member), marked)
    lapses.catch_up_on(edit db, edit tx, candidate, member, effort)
  }
}

// Which of `made` is this missed call's, if any is.
fn position_of_try(db: State, made: [Try], member: Str, miss_id: Str, miss: Miss) -> Int? {
  if made.find_where(it => it.miss_id == miss_id and it.lapse is none) is some(found) {
    return found
  }

  // An earlier release's try only says who made it and when, so it could be that of a twin, which
  // is another call that's alike in both. Tries start again by losing all the earlier ones, so any
  // that are left are the latest twins'.
  alike = Try { by: miss.by, at: miss.at }
  position = try made.find(alike)
  later_twins = db.misses.all()
    .under(member)
    .to_list()
    .count(((key, it)) => { key.1 > miss_id and it.by == miss.by and it.at == miss.at })

  if made.count(it => it == alike) > later_twins { position } else { none }
}
