// These tests break each rule on purpose. The mutations never do, so nothing else would notice if
// one were weakened or removed.

import ../share/standing { Status }
import ../share/tally { Gap }

// Wes (W1) stands, and has named Nia (N1) and Sid (S1). He needs both.
// Ned (N2) has recorded that Nia confirmed it.
fn sample_state() -> State {
  var sample = State {}
  sample.election.branches = ["North", "South"]
  sample.election.requirements = Requirements { heads: 2, branches: 2 }
  for number in ["N1", "N2", "N3", "W1"] {
    sample.members.put(number, Member { name: "Someone", branch: "North" })
  }

  sample.members.put("S1", Member { name: "Sid", branch: "South" })
  sample.nominations.put("W1", Nomination { supporters: Set.of(["N1", "S1"]) })
  for (account, number) in [("wes", "W1"), ("nia", "N1"), ("ned", "N2")] {
    sample.links.put(account, :member(number))
  }

  for account in ["ro", "sam", "cal"] { sample.links.put(account, :outsider) }
  sample.replies.put(("W1", "N1"), reply_by("ned", :confirmed))
  add_history(edit sample, "", "1")
  sample
}

fn reply_by(account: Str, verdict: rows.Verdict) -> Reply {
  Reply { by: account, at: Moment.epoch(), verdict: Private("W1", verdict) }
}

fn add_history(edit db: State, subject: Str, id: Str) {
  db.history.put((subject, id), Private(subject, Entry { at: Moment.epoch(), by: "ro", text: id }))
}

// Returns the rule that this edit breaks, or "" if it breaks none. The account "sam" is a
// scrutineer, "cal" is a candidate, and the rest are officers. With `is_noted`, the edit also adds
// to the election's history, as a mutation would.
fn broken_by(
  account: Str,
  before: State = sample_state(),
  is_noted: Bool = true,
  make_edit: fn(edit State),
) -> Text {
  role: Role = match account {
    "sam" => :scrutineer
    "cal" => :candidate
    else => :officer
  }

  var after = copy before, tx = saved_state.fake_tx(account, Moment.epoch(), role.rank)
  make_edit(edit after)
  if is_noted { add_history(edit after, "", "9") }
  saved_state.run_rules(before, after, edit tx)
  broken = tx.broken_rule else return ""
  "{broken.text()}"
}

test "only an officer sets someone else's name" {
  expect broken_by(each("sam", "ro"), db => db.names.put("sam", "Sam")) == ""
  expect broken_by("cal", db => db.names.put("sam", "Sam"))
    == "only an officer sets someone else's name"
}

test "only an officer sets up the election" {
  expect broken_by("ro", db => { db.election.title = "Board" }) == ""
  expect broken_by("sam", db => { db.election.title = "Board" })
    == "only an officer sets up the election"
}

test "nobody changes the requirements or the closing time while a nomination names them" {
  var before = sample_state(), wanted = sample_state().election
  _ = before.nominations.update("W1", it => { it.status = each(Status.open, :withdrawn) })
  match each(0..5) {
    0 => wanted.requirements.heads = 3
    1 => wanted.requirements.branches = 1
    2 => wanted.requirements.effort.tries = 2
    3 => wanted.requirements.effort.hours_between = 0
    else => wanted.names_close = Moment.epoch()
  }

  expect broken_by(each("ro", "ned"), before, db => { db.election = wanted }) == ""
  for account in ["wes", "nia", "unlinked"] {
    expect broken_by(account, before, db => { db.election = wanted })
      == "nobody changes the requirements or the closing time while a nomination names them"
    expect broken_by(account, before, db => { db.election.title = "Board" }) == ""
  }
}

test "history is never changed" {
  expect broken_by("ro", db => add_history(edit db, "", "2")) == ""
  expect broken_by("ro", db => db.history.remove(("", "1"))) == "history is never changed"
}

test "only an officer keeps the register" {
  rule = "only an officer keeps the register"
  moved = Member { name: "Nia", branch: "South" }
  expect broken_by("ro", db => db.members.put("N9", moved)) == ""
  expect broken_by("sam", db => db.members.put(each("N1", "N9"), moved)) == rule
  expect broken_by("sam", db => db.phones.put("N1", Private("N1", "555"))) == rule
}

test "a member's phone number and calls are removed with them" {
  var called = sample_state()
  expect broken_by("ro", called, db => db.members.remove("N3")) == ""
  match each(0, 1, 2) {
    0 => called.phones.put("N3", Private("N3", "555"))
    1 => called.holds.put("N3", Hold { by: "sam", until: Moment.epoch() })
    else => called.misses.put(("N3", "1"), Miss("sam", Moment.epoch(), "", []))
  }

  expect broken_by("ro", called, db => db.members.remove("N3"))
    == "a member's phone number and calls are removed with them"
}

test "a member's branch is one of the election's" {
  rule = "a member's branch is one of the election's"
  expect broken_by("ro", db => db.members.put("N9", Member { name: "Nia", branch: "north" }))
    == rule
  expect broken_by("ro", db => { db.election.branches = ["South"] }) == rule
}

test "only an officer links an account, and never changes their own link" {
  rule = "only an officer links an account, and never changes their own link"
  expect broken_by("ro", db => db.links.put("sam", :member("N1"))) == ""
  expect broken_by("ro", db => db.links.put("ro", :member("N1"))) == rule
  expect broken_by("ro", db => db.links.remove("ro")) == rule
  expect broken_by(each("sam", "cal"), db => db.links.put("new", :outsider)) == rule
}

test "nobody relinks an account out of being barred from a nomination that names them" {
  cover = each(Link.outsider, :member("N3"))
  expect broken_by(each("ro", "ned"), db => db.links.put("nia", cover)) == ""
  for account in ["wes", "unlinked"] {
    expect broken_by(account, db => db.links.put("nia", cover))
      == "nobody relinks an account out of being barred from a nomination that names them"
    expect broken_by(account, db => db.links.put("new", cover)) == ""
  }
}

// Changes Wes's nomination, and adds to its history as a mutation would.
fn amend(edit db: State, make_change: fn(edit Nomination)) {
  _ = db.nominations.update("W1", it => make_change(edit it))
  add_history(edit db, "W1", "9")
}

fn add_name(edit db: State, number: Str) {
  amend(edit db, it => { it.supporters.add(number) })
}

test "only an officer changes a nomination, and not one that names them" {
  expect broken_by(each("ro", "ned"), db => add_name(edit db, "N3")) == ""
  expect broken_by(each("sam", "wes", "nia", "unlinked"), db => add_name(edit db, "N2"))
    == "only an officer changes a nomination, and not one that names them"
}

type Detail = name | branch | phone

fn change_detail(edit db: State, number: Str, detail: Detail) {
  match detail {
    :name => db.members.put(number, Member { name: "Another", branch: "North" })
    :branch => db.members.put(number, Member { name: "Someone", branch: "South" })
    :phone => db.phones.put(number, Private(number, "555"))
  }
}

test "nobody changes the details of a supporter of a nomination that names them" {
  detail = each(Detail.all)
  expect broken_by(each("ro", "ned"), db => change_detail(edit db, "N1", detail)) == ""
  for account in ["wes", "nia", "unlinked"] {
    expect broken_by(account, db => change_detail(edit db, "N1", detail))
      == "nobody changes the details of a supporter of a nomination that names them"
    expect broken_by(account, db => change_detail(edit db, "N3", detail)) == ""
  }
}

test "nobody changes the name of the candidate on a nomination that names them" {
  var before = sample_state()
  _ = before.nominations.update("W1", it => { it.status = each(Status.open, :withdrawn) })
  expect broken_by(each("ro", "ned"), before, db => change_detail(edit db, "W1", :name)) == ""
  for account in ["wes", "nia", "unlinked"] {
    expect broken_by(account, before, db => change_detail(edit db, "W1", :name))
      == "nobody changes the name of the candidate on a nomination that names them"
    for detail in [Detail.branch, :phone] {
      expect broken_by(account, before, db => change_detail(edit db, "W1", detail)) == ""
    }
  }
}

test "no name is added after names close" {
  expect broken_by("ro", db => {
    db.election.names_close = Moment.epoch()
    add_name(edit db, "N2")
  }) == "no name is added after names close"
}

test "every change to a nomination adds to its history" {
  rule = "every change to a nomination adds to its history"
  expect broken_by("ro", db => db.nominations.put("W1", Nomination {})) == rule
  expect broken_by("ro", db => db.replies.remove(("W1", "N1"))) == rule
}

test "every change to the settings or to an account adds to the election's history" {
  rule = "every change to the settings, or to an account's name, role or link, adds to the election's history"
  var named = sample_state()
  named.names.put("sam", "Sam")
  expect broken_by("ro", named, is_noted: false, db => db.names.put("new", "Newcomer")) == ""
  expect broken_by("ro", named, is_noted: false, db => db.names.put("sam", "Rosa")) == rule
  expect broken_by("ro", is_noted: false, db => db.links.remove("sam")) == rule
  expect broken_by("ro", is_noted: false, db => { db.election.title = "Board" }) == rule
}

test "each change to a member's name, branch or phone number adds a line to the election's history" {
  rule =
    "each change to a member's name, branch or phone number adds a line to the election's history"
  (detail, newcomer) = (each(Detail.all), Member { name: "Flo", branch: "North" })
  expect broken_by("ro", is_noted: false, db => db.members.put("N9", newcomer)) == ""
  expect broken_by("ro", is_noted: false, db => db.members.remove("N3")) == rule
  expect broken_by("ro", is_noted: false, db => change_detail(edit db, "N3", detail)) == rule
  expect broken_by("ro", db => change_detail(edit db, "N3", detail)) == ""

  // One line doesn't do for two members.
  expect broken_by("ro", db => {
    for number in ["N2", "N3"] { change_detail(edit db, number, detail) }
  }) == rule
}

test "a nomination is a member's, and is backed by other members" {
  rule = "a nomination is a member's, and is backed by other members"
  expect broken_by("ro", db => add_name(edit db, each("W1", "X9"))) == rule
  expect broken_by("ro", db => db.members.remove(each("W1", "N1"))) == rule
}

fn set_reply(edit db: State, member: Str, reply: Reply?) {
  if reply is some(given) {
    db.replies.put(("W1", member), given)
  } else {
    db.replies.remove(("W1", member))
  }

  add_history(edit db, "W1", "8")
}

test "an answer is recorded once, by a scrutineer whom the nomination doesn't name" {
  rule = "an answer is recorded once, by a scrutineer whom the nomination doesn't name"
  expect broken_by("sam", db => set_reply(edit db, "S1", reply_by("sam", :denied))) == ""
  expect broken_by("sam", db => set_reply(edit db, "N1", reply_by("sam", :denied))) == rule
  expect broken_by("sam", db => set_reply(edit db, "S1", reply_by("ro", :denied))) == rule
  for account in ["wes", "nia", "cal", "unlinked"] {
    expect broken_by(account, db => set_reply(edit db, "S1", reply_by(account, :denied))) == rule
  }
}

test "an answer is only taken back by someone who could have recorded it" {
  expect broken_by("sam", db => set_reply(edit db, "N1", none)) == ""
  expect broken_by(each("wes", "nia", "cal"), db => set_reply(edit db, "N1", none))
    == "an answer is only taken back by someone who could have recorded it"
}

test "an answer is only set aside by someone who could have recorded it" {
  for account in ["ro", "wes", "nia"] {
    broken = broken_by(account, db => {
      db.links.put("ned", :member("S1"))
      set_reply(edit db, "N1", none)
    })

    expect broken
      == if account == "ro" {
        ""
      } else {
        "an answer is only taken back by someone who could have recorded it"
      }
  }
}

test "a name that has an answer stays on the nomination" {
  expect broken_by("ro", db => amend(edit db, it => { it.supporters.swap_remove("N1") }))
    == "a name that has an answer stays on the nomination"
}

test "no answer stands if whoever recorded it is named on the nomination" {
  rule = "no answer stands if whoever recorded it is named on the nomination"
  expect broken_by("ro", db => add_name(edit db, "N2")) == rule
  expect broken_by("ro", db => db.links.put("ned", :member(each("S1", "W1")))) == rule
}

test "calls are made by scrutineers, in their own names" {
  rule = "calls are made by scrutineers, in their own names"
  now = Moment.epoch()
  expect broken_by("sam", db => db.holds.put("N1", Hold { by: "sam", until: now })) == ""
  expect broken_by("sam", db => db.holds.put("N1", Hold { by: "ro", until: now })) == rule
  request = Request { by: "ro", at: now, gap: Gap { heads: 1, branches: 0 } }
  expect broken_by("sam", db => db.requests.put("W1", request)) == rule
  expect broken_by("cal", db => db.misses.put(("N1", "1"), Miss("cal", now, "", []))) == rule
}

fn declare(edit db: State, status: Status) {
  amend(edit db, it => { it.status = status })
}

fn with_both_confirmed(status: Status) -> State {
  var db = sample_state()
  db.replies.put(("W1", "S1"), reply_by("sam", :confirmed))
  _ = db.nominations.update("W1", it => { it.status = status })
  db
}

fn with_a_denial() -> State {
  var db = sample_state()
  db.replies.put(("W1", "S1"), reply_by("sam", :denied))
  db
}

fn closed(take db: State, at: Moment = Moment.epoch()) -> State {
  db.election.names_close = at
  db
}

test "a nomination isn't declared invalid until names have closed" {
  before = if each(true, false) {
    sample_state()
  } else {
    closed(sample_state(), at: Moment.epoch() + 1ms)
  }

  expect broken_by("ro", before, db => declare(edit db, :invalid))
    == "a nomination isn't declared invalid until names have closed"
}

test "a nomination isn't declared invalid while the remaining calls could qualify it" {
  expect broken_by("ro", closed(with_a_denial()), db => declare(edit db, :invalid)) == ""
  expect broken_by("ro", closed(sample_state()), db => declare(edit db, :invalid))
    == "a nomination isn't declared invalid while the remaining calls could qualify it"
}

test "names don't open again while a nomination stands invalid" {
  (rule, now) = ("names don't open again while a nomination stands invalid", Moment.epoch())
  reopening = each(none, some(now + 1ms))
  var before = closed(with_a_denial(), at: now - 1h)
  expect broken_by("ro", before, db => { db.election.names_close = reopening }) == ""
  expect broken_by("ro", before, db => {
    declare(edit db, :invalid)
    db.election.names_close = reopening
  }) == rule

  _ = before.nominations.update("W1", it => { it.status = :invalid })
  expect broken_by("ro", before, db => { db.election.names_close = reopening }) == rule
  expect broken_by("ro", before, db => { db.election.names_close = now }) == ""
}

test "the requirements don't change while a nomination stands declared" {
  (rule, easier) = (
    "the requirements don't change while a nomination stands declared",
    Requirements { heads: 1, branches: 1 },
  )
  expect broken_by("ro", with_both_confirmed(:valid), db => { db.election.requirements.heads = 3 })
    == rule
  for status in Status.all {
    broken =
      broken_by("ro", with_both_confirmed(status), db => { db.election.requirements = easier })
    expect broken == if status is :valid | :invalid { rule } else { "" }
  }
}

test "a nomination is declared valid only if it qualifies" {
  expect broken_by("ro", db => declare(edit db, :valid))
    == "a nomination is declared valid only if it qualifies"
  expect broken_by("ro", with_both_confirmed(:open), db => declare(edit db, :valid)) == ""
}

test "a nomination that qualifies isn't declared invalid, even as a name is struck to make it short" {
  enough = closed(with_both_confirmed(:open))
  expect broken_by("ro", with_both_confirmed(:open), db => declare(edit db, :invalid))
    == "a nomination isn't declared invalid until names have closed"
  expect broken_by("ro", enough, db => declare(edit db, :invalid))
    == "a nomination isn't declared invalid while the remaining calls could qualify it"
  expect broken_by("ro", enough, db => {
    amend(edit db, it => { it.supporters.swap_remove("S1") })
    declare(edit db, :invalid)
  }) == "no name is struck after names close, or while it's not reached"
}

test "a decided nomination's names and answers don't change" {
  rule = "a decided nomination's names and answers don't change"
  decided = with_both_confirmed(each(:valid, :withdrawn))
  expect broken_by("ro", decided, db => add_name(edit db, "N3")) == rule
  expect broken_by("ro", decided, db => set_reply(edit db, "N1", none)) == rule
}

test "a declaration stays true" {
  (rule, declared) = ("a declaration stays true", with_both_confirmed(:valid))
  expect broken_by("ro", declared, db => db.members.put("S1", Member {
    name: "Sid",
    branch: "North",
  })) == rule

  var invalid = with_both_confirmed(:invalid)
  invalid.members.put("S1", Member { name: "Sid", branch: "North" })
  expect broken_by("ro", invalid, db => db.members.put("S1", Member {
    name: "Sid",
    branch: "South",
  })) == rule
}

// ## Tries

fn tries_by(account: Str, count: Int) -> List<Try> {
  List.filled_by(count, i => Try { by: account, at: Moment.epoch() - 1h * (count - i) })
}

// Sam has tried Sid that many times, an hour apart.
fn with_tries(count: Int, status: Status = :open) -> State {
  var db = sample_state()
  db.tries.put(("W1", "S1"), tries_by("sam", count))
  _ = db.nominations.update("W1", it => { it.status = status })
  db
}

fn add_try(edit db: State, by: Str, member: Str = "S1", at: Moment = Moment.epoch()) {
  db.tries.put(("W1", member), (db.tries.get(("W1", member)) else []) + [Try { by, at }])
}

fn clear_tries(edit db: State) { db.tries.remove(("W1", "S1")) }

fn strike_sid(edit db: State) {
  clear_tries(edit db)
  amend(edit db, it => { it.supporters.swap_remove("S1") })
}

test "no name is struck after names close, or while it's not reached" {
  expect broken_by("ro", with_tries(2), db => strike_sid(edit db)) == ""
  expect broken_by("ro", each(with_tries(3), closed(with_tries(2))), db => strike_sid(edit db))
    == "no name is struck after names close, or while it's not reached"
}

test "a try is made now, in the caller's own name" {
  rule = "calls are made by scrutineers, in their own names"
  expect broken_by("ned", with_tries(1), db => add_try(edit db, "ned")) == ""
  expect broken_by("ned", with_tries(1), db => add_try(edit db, "sam")) == rule
  expect broken_by("ned", db => add_try(edit db, "ned", at: Moment.epoch() - 1h)) == rule
}

test "only someone who may check a nomination changes its tries" {
  rule = "only someone who may check a nomination changes its tries"
  expect broken_by("ned", with_tries(1), db => clear_tries(edit db)) == ""
  for account in ["wes", "nia", "unlinked"] {
    expect broken_by(account, with_tries(1), db => clear_tries(edit db)) == rule
    expect broken_by(account, db => add_try(edit db, account)) == rule
  }
}

test "a decided nomination's tries count as they did" {
  (rule, decided) = ("a decided nomination's tries count as they did", with_tries(1, :withdrawn))
  lapsed = tries_by("sam", 1).map(it => Try { ..it, lapse: :new_phone })
  expect broken_by("ro", decided, db => db.tries.put(("W1", "S1"), lapsed)) == ""
  expect broken_by("ro", decided, db => clear_tries(edit db)) == rule
  expect broken_by("ro", decided, db => add_try(edit db, "ro")) == rule
  expect broken_by("ro", each(decided, with_tries(1)), db => amend(edit db, it => {
    (it.status, it.decided_under.tries) = (:withdrawn, 1)
  })) == rule
}

test "a move between yet to answer and not reached adds to the nomination's history" {
  rule = "a move between yet to answer and not reached adds to the nomination's history"
  expect broken_by("sam", with_tries(2), db => add_try(edit db, "sam")) == rule
  expect broken_by("sam", with_tries(3), db => clear_tries(edit db)) == rule
  expect broken_by("ro", with_tries(2), db => { db.election.requirements.effort.tries = 2 }) == rule
  expect broken_by("ro", with_tries(2), db => { db.election.requirements.effort.tries = 4 }) == ""
  expect broken_by("sam", with_tries(2), db => {
    add_try(edit db, "sam")
    add_history(edit db, "W1", "9")
  }) == ""
}

test "only a supporter who has no answer has tries" {
  rule = "only a supporter who has no answer has tries"
  expect broken_by("sam", db => add_try(edit db, "sam", each("N1", "N3"))) == rule
  expect broken_by("ro", with_tries(1), db => amend(edit db, it => {
    it.supporters.swap_remove("S1")
  })) == rule

  expect broken_by("sam", with_tries(1), db => set_reply(edit db, "S1", reply_by("sam", :denied)))
    == rule
}

test "no try counts on an open nomination if it has lapsed, or its maker is named" {
  rule = "no try counts on an open nomination if it has lapsed, or its maker is named"
  expect broken_by("ro", with_tries(1), db => db.links.put("sam", :member(each("N1", "W1"))))
    == rule
  var decided = with_tries(1, :withdrawn)
  decided.tries.put(("W1", "S1"), tries_by("sam", 1).map(it => Try { ..it, lapse: :new_phone }))
  expect broken_by("ro", decided, db => amend(edit db, it => { it.status = :open })) == rule
}

// ## Removing a missed call

// Sam has missed Sid once, which is a try, and Noor (N3), whom nobody has named.
fn with_misses() -> State {
  var db = sample_state()
  for member in ["S1", "N3"] {
    db.misses.put((member, "1"), Miss("sam", Moment.epoch(), "", []))
  }

  db.tries.put(("W1", "S1"), [Try { by: "sam", at: Moment.epoch(), miss_id: "1" }])
  db
}

test "a missed call is never edited, and is only removed by whoever recorded it or with its member" {
  rule =
    "a missed call is never edited, and is only removed by whoever recorded it or with its member"
  expect broken_by("sam", with_misses(), db => db.misses.remove(("N3", "1"))) == ""
  expect broken_by(each("ro", "cal"), with_misses(), db => db.misses.remove(("N3", "1"))) == rule
  expect broken_by("sam", with_misses(), db => {
    db.misses.put(("N3", "1"), Miss("sam", Moment.epoch(), "Abroad", []))
  }) == rule

  expect broken_by("ro", with_misses(), db => {
    db.members.remove("N3")
    db.misses.remove(("N3", "1"))
  }) == ""
}

test "a missed call's tries go with it" {
  expect broken_by("sam", with_misses(), db => db.misses.remove(("S1", "1")))
    == "a missed call's tries go with it"
  expect broken_by("sam", with_misses(), db => {
    db.misses.remove(("S1", "1"))
    clear_tries(edit db)
  }) == ""
}

test "removing a missed call changes no answer, and makes nobody not reached" {
  var before = with_misses()
  before.tries.put(("W1", "S1"), tries_by("sam", 2))
  is_about_answer = each(true, false)
  expect broken_by("sam", before, db => {
    db.misses.remove(("N3", "1"))
    add_history(edit db, "W1", "9")
    if is_about_answer { set_reply(edit db, "N1", none) } else { add_try(edit db, "sam") }
  }) == "removing a missed call changes no answer, and makes nobody not reached"
}
