// These tests break each rule on purpose. The mutations never do, so nothing else would notice if
// one were weakened or removed.

fn sample_state() -> State {
  var sample = State {}
  sample.election.branches = ["North", "South"]
  sample.members.put("N1", Member { name: "Nia", branch: "North" })
  for account in ["ro", "sam"] { sample.links.put(account, :outsider) }
  add_history(edit sample, "", "1")
  sample
}

fn add_history(edit db: State, subject: Str, id: Str) {
  db.history.put((subject, id), Private(subject, Entry { at: Moment.epoch(), by: "ro", text: id }))
}

// Returns the rule that this edit breaks, or "" if it breaks none. The account "ro" is an officer,
// "cal" is a candidate, and the rest are scrutineers.
fn broken_by(account: Str, make_edit: fn(edit State)) -> Text {
  role: Role = match account {
    "ro" => :officer
    "cal" => :candidate
    else => :scrutineer
  }

  before = sample_state()
  var after = copy before, tx = saved_state.fake_tx(account, Moment.epoch(), role.rank)
  make_edit(edit after)
  saved_state.run_rules(before, after, edit tx)
  broken = tx.broken_rule else return ""
  "{broken.text()}"
}

test "only an officer sets someone else's name" {
  expect broken_by(each("sam", "ro"), db => db.names.put("sam", "Sam")) == ""
  expect broken_by("sue", db => db.names.put("sam", "Sam"))
    == "only an officer sets someone else's name"
}

test "only an officer sets up the election" {
  expect broken_by("ro", db => { db.election.title = "Board" }) == ""
  expect broken_by("sam", db => { db.election.title = "Board" })
    == "only an officer sets up the election"
}

test "history is never changed" {
  expect broken_by("ro", db => add_history(edit db, "", "2")) == ""
  expect broken_by("ro", db => db.history.remove(("", "1"))) == "history is never changed"
}

test "only an officer keeps the register" {
  rule = "only an officer keeps the register"
  moved = Member { name: "Nia", branch: "South" }
  expect broken_by("ro", db => db.members.put("N9", moved)) == ""
  expect broken_by("sam", db => db.members.put(each("N1", "N9"), moved)) == rule
  expect broken_by("sam", db => db.phones.put("N1", Private("N1", "555"))) == rule
}

test "a member's branch is one of the election's" {
  rule = "a member's branch is one of the election's"
  expect broken_by("ro", db => db.members.put("N9", Member { name: "Nia", branch: "north" }))
    == rule
  expect broken_by("ro", db => { db.election.branches = ["South"] }) == rule
}

test "only an officer links an account, and never changes their own link" {
  rule = "only an officer links an account, and never changes their own link"
  expect broken_by("ro", db => db.links.put("sam", :member("N1"))) == ""
  expect broken_by("ro", db => db.links.put("ro", :member("N1"))) == rule
  expect broken_by("ro", db => db.links.remove("ro")) == rule
  expect broken_by(each("sam", "new"), db => db.links.put("new", :outsider)) == rule
}
