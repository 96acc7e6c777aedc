// The spec functions and lemmas that the claims about tries use. None of it runs.
import server/store
import ../share/tally { Hours }
import ./access { Viewer }
import ./on_file
import ./rows { Miss, Try }
import ./state { State }
import ./tries { made_on }

// ## Which tries a change touches

pub spec fn is_still_to_ask(db: State, caller: Viewer, candidate: Str, member: Str) -> Bool {
  db.nominations.row(candidate) is some(it)
    and it.status == :open
    and it.supporters.has(member)
    and db.replies.row((candidate, member)) is none
    and access.is_impartial_scrutineer(caller, candidate, it)
}

pub spec fn has_gained(
  before: State,
  after: State,
  candidate: Str,
  member: Str,
  latest: Try,
) -> Bool {
  after.tries.row((candidate, member)) is some(made)
    and made == made_on(before, candidate, member) + [latest]
}

// The tries that other missed calls made all stand as they did.
pub spec fn keeps_others(
  before: State,
  after: State,
  member: Str,
  miss_id: Str,
  miss: Miss,
) -> Bool {
  every key: (Text, Text) {
    after.tries.row(key) == before.tries.row(key)
      or (key.1 == member
        and made_by_others(made_on(after, key.0, member), miss_id, miss)
          == made_by_others(made_on(before, key.0, member), miss_id, miss))
  }
}

pub spec fn differ_only_if_checked(before: State, after: State, caller: Viewer) -> Bool {
  every key: (Text, Text) {
    after.tries.row(key) == before.tries.row(key) or access.may_look_inside(before, caller, key.0)
  }
}

// This is so unless the server's clock has been set back.
pub spec fn are_in_order(db: State, member: Str) -> Bool {
  every candidate: Text { is_in_order(made_on(db, candidate, member)) }
}

pub spec fn differ_only_for(before: State, after: State, member: Str) -> Bool {
  every key: (Text, Text) {
    after.tries.row(key) == before.tries.row(key)
      or (key.1 == member
        and before.nominations.row(key.0) is some(it)
        and it.supporters.has(member))
  }
}

// Each supporter has their `earlier` tries, unless the nomination now names the maker of one.
pub spec fn differ_only_if_maker_named(
  db: State,
  earlier: store.Table<(Text, Text), List<Try>>,
) -> Bool {
  every key: (Text, Text) {
    db.tries.row(key) == earlier.row(key)
      or (earlier.row(key) is some(made)
        and db.nominations.row(key.0) is some(nomination)
        and made.any(it => it.lapse is none and access.is_involved(db, it.by, key.0, nomination)))
  }
}

pub spec fn differ_only_on(before: State, after: State, candidate: Str) -> Bool {
  every key: (Text, Text) {
    key.0 == candidate or after.tries.row(key) == before.tries.row(key)
  }
}

// ## What happens to a list of tries when some of them lapse

spec fn made_by_others(made: [Try], miss_id: Str, miss: Miss) -> [Try] {
  made.filter(it => is_anothers(it, miss_id, miss))
}

// An earlier release's try may be this call's if it has the same maker and time.
spec fn is_anothers(it: Try, miss_id: Str, miss: Miss) -> Bool {
  it.lapse is none and it.miss_id != miss_id and it != Try { by: miss.by, at: miss.at }
}

pub proof fn others_stay(made: [Try], marked: [Try], miss_id: Str, miss: Miss) {
  require marked.size == made.size
  require every i in 0..made.size {
    marked[i] == made[i]
      or not (is_anothers(made[i], miss_id, miss) or is_anothers(marked[i], miss_id, miss))
  }

  spec others = made_by_others(made, miss_id, miss)
  claim made_by_others(marked, miss_id, miss) == others
  claim made_by_others(marked.filter(it => it.lapse is none), miss_id, miss) == others

  if made.size > 0 {
    others_stay(made[..made.size - 1], marked[..made.size - 1], miss_id, miss)
  }
}

spec fn is_in_order(made: [Try]) -> Bool {
  every i in 0..made.size {
    every j in i..made.size { made[i].at <= made[j].at }
  }
}

// Losing tries never makes more of them count. If as many do, the last of those is no earlier than
// it was, so it can't make room for another.
pub proof fn lapses_never_add(made: [Try], marked: [Try], hours: Hours) {
  require marked.size == made.size
  require every i in 0..made.size {
    marked[i].at == made[i].at and (marked[i].lapse is not none or made[i].lapse is none)
  }

  spec was = on_file.counting(made.filter(it => it.lapse is none), hours)
  spec now = on_file.counting(marked.filter(it => it.lapse is none), hours)
  claim if is_in_order(made) {
    now.size <= was.size
      and (was.is_empty() or was[was.size - 1] <= made[made.size - 1].at)
      and (now.is_empty() or now.size < was.size or now[now.size - 1] >= was[was.size - 1])
  }

  if made.size > 0 {
    lapses_never_add(made[..made.size - 1], marked[..made.size - 1], hours)
  }
}
