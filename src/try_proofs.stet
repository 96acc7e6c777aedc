// What happens to a list of tries when some of them lapse. None of it runs.
import ../share/tally { Hours }
import ./on_file
import ./rows { Miss, Try }

pub spec fn made_by_others(made: [Try], miss_id: Str, miss: Miss) -> [Try] {
  made.filter(it => is_anothers(it, miss_id, miss))
}

// An earlier release's try may be this call's if it has the same maker and time.
spec fn is_anothers(it: Try, miss_id: Str, miss: Miss) -> Bool {
  it.lapse is none and it.miss_id != miss_id and it != Try { by: miss.by, at: miss.at }
}

pub proof fn others_stay(made: [Try], marked: [Try], miss_id: Str, miss: Miss) {
  require marked.size == made.size
  require every i in 0..made.size {
    marked[i] == made[i]
      or not (is_anothers(made[i], miss_id, miss) or is_anothers(marked[i], miss_id, miss))
  }

  spec others = made_by_others(made, miss_id, miss)
  claim made_by_others(marked, miss_id, miss) == others
  claim made_by_others(marked.filter(it => it.lapse is none), miss_id, miss) == others

  if made.size > 0 {
    others_stay(made[..made.size - 1], marked[..made.size - 1], miss_id, miss)
  }
}

pub spec fn is_in_order(made: [Try]) -> Bool {
  every i in 0..made.size {
    every j in i..made.size { made[i].at <= made[j].at }
  }
}

// Losing tries never makes more of them count. If as many do, the last of those is no earlier than
// it was, so it can't make room for another.
pub proof fn lapses_never_add(made: [Try], marked: [Try], hours: Hours) {
  require marked.size == made.size
  require every i in 0..made.size {
    marked[i].at == made[i].at and (marked[i].lapse is not none or made[i].lapse is none)
  }

  spec was = on_file.counting(made.filter(it => it.lapse is none), hours)
  spec now = on_file.counting(marked.filter(it => it.lapse is none), hours)
  claim if is_in_order(made) {
    now.size <= was.size
      and (was.is_empty() or was[was.size - 1] <= made[made.size - 1].at)
      and (now.is_empty() or now.size < was.size or now[now.size - 1] >= was[was.size - 1])
  }

  if made.size > 0 {
    lapses_never_add(made[..made.size - 1], marked[..made.size - 1], hours)
  }
}
