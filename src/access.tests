import calls { Edit, Seen }
import server/access_test { Customer }
import server/scenarios { TestClient, anonymous, move_clock }
import server/two_worlds
import ../share/tally { TryCount }
import ./account { signed_in }
import ./answers
import ./asking
import ./decisions
import ./election { change_election, require_support, require_tries }
import ./links { link, linked }
import ./main { play }
import ./names { close_names }
import ./nominations { seen_by }
import ./people { invited }
import ./phoning
import ./register { Details, listing }
import ./register_import
import ./rows { Verdict }
import ./samples { with_nomination }
import ./tries

// This fails if one candidate can see or change what's another's, or if a role can use what's above
// it. It finds each export by itself, and what everyone is meant to share is listed here.
test "each route keeps candidates apart" with scenarios {
  set_time_limit(5m)
  access_test.run(play_with_election, set_up_candidate, [
    :shared("/_calls/account/join"),
    :shared("/_calls/reset/*"),
    :shared("/_calls/election/current"),
  ])
}

// ## Secrets
// Each of these plays a scene twice, changing only a secret, and fails if any route then sends an
// outsider something different.

test "only an officer can tell what someone's email address is" with scenarios {
  set_time_limit(5m)
  two_worlds.run(play, worlds => {
    (admin, (bo, _)) = (with_writes_to_copy(), invited("bo", :scrutineer))
    _ = worlds.secretly_either(
      owner: admin,
      outsiders: [bo, anonymous()],
      () => admin.post_call(Server.people.invite("Ann", "ann@example.com", :candidate)),
      () => admin.post_call(Server.people.invite("Ann", "amy@example.com", :candidate)),
    )
  })
}

test "nobody who is named can tell which of two supporters from a branch has answered"
    with scenarios {
  set_time_limit(5m)
  verdict = each(Verdict.confirmed, :denied)
  two_worlds.run(play, worlds => {
    officer = with_writes_to_copy()
    _ = officer.send(Server.names.add("W1", ["S2"]))
    answers.answer(officer, verdict, ["E1"])
    _ = worlds.secretly_either(
      owner: officer,
      outsiders: [linked("wes", "W1", :candidate), linked("nia", "N1"), anonymous()],
      () => officer.post_call(Server.answers.record("W1", "S1", verdict)),
      () => officer.post_call(Server.answers.record("W1", "S2", verdict)),
    )
  })
}

test "nobody who is named can tell which of two supporters from a branch was tried, or not reached"
    with scenarios {
  set_time_limit(5m)
  needed: TryCount = each(1, 2)
  two_worlds.run(play, worlds => {
    officer = with_writes_to_copy()
    _ = officer.send(Server.names.add("W1", ["S2"]))
    require_tries(officer, needed, 1)
    _ = worlds.secretly_either(
      owner: officer,
      outsiders: [linked("wes", "W1", :candidate), linked("nia", "N1", :officer)],
      () => officer.post_call(Server.phoning.miss("S1", "")),
      () => officer.post_call(Server.phoning.miss("S2", "")),
    )
  })
}

// Moving a supporter to an empty branch would put their answer in the totals.
test "an officer who is named can't tell a supporter's answer by moving them" with scenarios {
  set_time_limit(5m)
  (name, number) = each(("wes", "W1"), ("nia", "N1"))
  two_worlds.run(play, worlds => {
    officer = with_writes_to_copy()
    _ = officer.send(Server.names.add("W1", ["S2"]))
    named = linked(name, number, :officer)
    _ = worlds.secretly_either(
      owner: officer,
      outsiders: [copy named],
      () => officer.post_call(Server.answers.record("W1", "S1", :confirmed)),
      () => officer.post_call(Server.answers.record("W1", "S2", :confirmed)),
    )

    sam = listing(named, "S1").details
    moved = Edit.of(sam, Details { ..sam, branch: "West" })
    _ = named.post_call(Server.register.update("S1", moved))
    sheet = "number,name,branch,phone\nS1,Sam,West,555"
    _ = named.post_call(Server.register_import.from_text(sheet))
    _ = named.post_call(Server.register_import.from_file(file_of(sheet)))
  })
}

test "a supporter's phone number is kept from those who may not ring them" with scenarios {
  set_time_limit(5m)
  two_worlds.run(play, worlds => {
    officer = with_writes_to_copy()
    _ = worlds.secretly_either(
      owner: officer,
      outsiders: [linked("wes", "W1", :candidate), linked("nia", "N1"), anonymous()],
      () => officer.post_call(
        Server.register_import.from_text("number,name,branch,phone\nS1,Sam,South,111")
      ),
      () => officer.post_call(
        Server.register_import.from_text("number,name,branch,phone\nS1,Sam,South,222")
      ),
    )
  })
}

test "nobody who is named can read a note on a missed call, even if they may ring that member"
    with scenarios {
  set_time_limit(5m)
  two_worlds.run(play, worlds => {
    officer = with_writes_to_copy()
    _ = officer.send(Server.names.nominate("W2", ["S1", "S2"]))
    _ = worlds.secretly_either(
      owner: officer,
      outsiders: [linked("wes", "W1", :officer), linked("nia", "N1"), linked("wyn", "W2")],
      () => officer.post_call(Server.phoning.miss("S1", "Never signed, says his wife")),
      () => officer.post_call(Server.phoning.miss("S1", "")),
    )
  })
}

// ## The set-up

// two_worlds can't make up the arguments of these writes, but has outsiders try those that it's
// seen.
fn with_writes_to_copy() -> TestClient {
  (officer, sheet) = (with_nomination(), "number,name,branch,phone\nS1,Sam,South,555 0103")
  _ = officer.send(Server.register_import.from_text(sheet))
  _ = officer.send(Server.register_import.from_file(file_of(sheet)))
  slip = officer.send(Server.answers.record("W1", "S1", :confirmed))
  officer.send(Server.answers.take_back(Seen.of(slip), "Misheard"))
  give_up_and_try_again(officer, "W1", "N3")
  miss_by_mistake(officer, "N3")
  mistake = officer.send(Server.people.invite("Zed", "zed@example.com", :candidate))
  officer.send(Server.people.withdraw(mistake))
  officer
}

// Each role is refused everything but what follows `except`, so a route that's added later is too.
const not_for_candidates = """
  /_calls/* except /_calls/account/* /_calls/reset/* /_calls/session /_calls/sign_out /_calls/live
  /_calls/election/current /_calls/nominations/*
  """

const not_for_scrutineers = """
  {not_for_candidates} /_calls/answers/* /_calls/asking/* /_calls/call_list/* /_calls/phoning/*
  /_calls/tries/*
  """

const not_for_any_candidate: List<Text> = [
  "/_calls/answers/*", "/_calls/asking/*", "/_calls/call_list/*", "/_calls/decisions/*",
  "/_calls/election/barred", "/_calls/election/changes", "/_calls/election/update",
  "/_calls/links/*", "/_calls/names/*", "/_calls/people/*", "/_calls/phoning/*",
  "/_calls/register/*", "/_calls/register_import/*", "/_calls/setup/*", "/_calls/tries/*",
]

fn play_with_election(scene: fn()) {
  play(() => {
    officer = signed_in("admin")
    require_support(officer, 2, 2)
    link(officer, "admin", none)
    scene()
  })
}

// This is called for each of two candidates, on one server. If the test can't make an export work,
// it prints a line to add here.
fn set_up_candidate(name: Str) -> Customer {
  (officer, signed_out) = (signed_in("admin"), invited("old-{name}").0)
  expect signed_out.post("/_calls/sign_out", "").status() == 204
  number = name.upper_ascii()
  sheet: Text = """
    number,name,branch,phone
    {number},{name},West,555
    {number}-N,Northern {name},North,555
    {number}-S,Southern {name},South,555
    {number}-E,Eastern {name},East,555
    """
  _ = officer.send(Server.register_import.from_file(file_of(sheet)))

  (candidate, clerk) = (linked(name, number, :candidate), linked("clerk-{name}"))
  (leaver, leaver_id) = invited("left-{name}", :scrutineer)
  link(officer, "left-{name}", none)
  go_through_every_stage(officer, number)
  _ = candidate.send(Server.nominations.detail(number))
  Customer {
    people: [copy candidate],
    staff: [copy officer, copy clerk],
    staff_only: not_for_any_candidate,
    refused: [
      (signed_out, "/_calls/account/me"),
      (candidate, not_for_candidates),
      (clerk, not_for_scrutineers),
    ],
    leavers: [(leaver, officer.new_call(Server.people.set_disabled(leaver_id, true)))],
  }
}

fn file_of(sheet: Str) -> calls.Upload<5_000_000> {
  calls.Upload {
    client_file_name: "a.csv",
    client_content_type: "text/csv",
    bytes: sheet.bytes.list(),
  }
}

fn go_through_every_stage(officer: TestClient, number: Str) {
  _ = officer.send(Server.names.nominate(number, ["{number}-N"]))
  officer.send(Server.asking.note(seen_by(officer, number)))
  close_names(officer)
  officer.send(Server.decisions.declare_invalid(seen_by(officer, number), "Short"))
  officer.send(Server.decisions.reopen(seen_by(officer, number), "Appeal"))
  change_election(officer, it => { it.names_close = none })

  _ = officer.send(Server.names.add(number, ["{number}-S", "{number}-E"]))
  officer.send(Server.names.strike(number, "{number}-E"))
  officer.send(Server.phoning.start("{number}-N"))
  give_up_and_try_again(officer, number, "{number}-N")
  miss_by_mistake(officer, "{number}-N")
  slip = officer.send(Server.answers.record(number, "{number}-N", :denied))
  officer.send(Server.answers.take_back(Seen.of(slip), "Misheard"))
  for branch in ["N", "S"] {
    _ = officer.send(Server.answers.record(number, "{number}-{branch}", :confirmed))
  }

  officer.send(Server.decisions.declare_valid(seen_by(officer, number)))
  officer.send(Server.decisions.withdraw(seen_by(officer, number), "Ill"))
  officer.send(Server.decisions.reopen(seen_by(officer, number), "Better"))
  officer.send(Server.decisions.withdraw(seen_by(officer, number), "Ill again"))
}

fn give_up_and_try_again(officer: TestClient, candidate: Str, member: Str) {
  for _ in 0..3 {
    move_clock(1h)
    _ = officer.send(Server.phoning.miss(member, "Busy"))
  }

  named = officer.send(Server.nominations.detail(candidate)).supporters
  not_reached =
    named.first_where(it => it.number == member)?.not_reached else panic("three are enough")
  officer.send(Server.tries.try_again(Seen.of(not_reached), "Home"))
}

fn miss_by_mistake(officer: TestClient, member: Str) {
  id = officer.send(Server.phoning.miss(member, ""))
  officer.send(Server.phoning.remove_miss(member, id))
}
