import tasks
import server/scenarios { TestClient, anonymous, kill, start }
import ../share/roles { Role }
import ./links { link, linked }
import ./main { play }
import ./names
import ./nominations { wes }
import ./people { invited }
import ./samples { with_nomination }

// Records answers for Wes.
pub fn answer(caller: TestClient, verdict: Verdict, members: [Text], candidate: Text = "W1") {
  for member in members {
    _ = caller.send(Server.answers.record(candidate, member, verdict))
  }
}

// Returns why the answer wasn't recorded, or "" if it was.
fn refusal_of(caller: TestClient, member: Str) -> Text {
  answer(caller, :confirmed, [member]) catch e { return e.message }
  ""
}

test "nobody records an answer for a nomination that names them, whatever their role"
    with scenarios {
  play(() => {
    (_, role) = (with_nomination(), each(Role.scrutineer, :officer))
    expect refusal_of(linked("wes", "W1", role), "N1")
      == "This is your own nomination, so someone else has to check it."
    sam = linked("sam", "S1", role)
    for member in ["N1", "S1"] {
      expect refusal_of(sam, member)
        == "You're named as a supporter, so someone else has to check this nomination."
    }

    expect refusal_of(linked("sue", "S2", role), "N1") == ""
  })
}

test "a supporter who has denied it is still barred, but only from that nomination" with scenarios {
  play(() => {
    (officer, sam) = (with_nomination(), linked("sam", "S1"))
    answer(officer, :denied, ["S1"])
    expect refusal_of(sam, "N1").starts_with("You're named as a supporter")
    _ = officer.send(Server.names.nominate("W2", ["N1"]))
    _ = sam.send(Server.answers.record("W2", "N1", :confirmed))
  })
}

test "a visitor, a candidate and an account that isn't linked can't record answers" with scenarios {
  play(() => {
    _ = with_nomination()
    expect answer(anonymous(), :confirmed, ["N1"]) fails e and e.kind is :signed_out
    expect refusal_of(linked("wes", "W1", :candidate), "N1")
      == "Only scrutineers check nominations."
    expect refusal_of(linked("wyn", "W2", :candidate), "N1") == "There's no such nomination."
    expect refusal_of(invited("new", :scrutineer).0, "N1").starts_with("Your account isn't linked")
  })
}

test "only someone who is named can answer, and their name then can't be struck" with scenarios {
  play(() => {
    officer = with_nomination()
    officer.send(Server.names.strike("W1", "N2"))
    expect refusal_of(officer, "N2") == "Ned isn't named on this nomination."
    answer(officer, :denied, ["N1"])
    expect officer.send(Server.names.strike("W1", "N1")) fails e
      and e.message == "Nia has answered, so their name has to stay."
  })
}

test "of several people who record one answer at once, just one succeeds" with scenarios {
  play(() => {
    callers = [with_nomination(), linked("ann"), linked("bo")]
    simulate(only: [], () => {
      refusals = tasks.map_index(3, i => refusal_of(callers[i], "N1"))
      expect refusals.count(it => it.is_empty()) == 1
      expect refusals.count(it => it.ends_with("has already recorded that Nia confirmed it.")) == 2
    })
  })
}

test "an answer outlasts a crash, and sending it again isn't refused as a second one"
    with scenarios {
  play(() => {
    (officer, ann) = (with_nomination(), linked("ann").with_header("idempotency-key", "k1"))
    expect refusal_of(ann, "N1") == ""
    kill()
    start([])
    expect refusal_of(ann, "N1") == ""
    expect refusal_of(officer, "N1") == "ann has already recorded that Nia confirmed it."
  })
}

test "taking back an answer can't undo a newer one, or be done by someone who is named"
    with scenarios {
  play(() => {
    (officer, ann, sam) = (with_nomination(), linked("ann"), linked("sam", "S1"))
    taking_back = Server.answers.take_back(
      Seen.of(ann.send(Server.answers.record("W1", "N1", :denied))),
      "Misheard",
    )
    expect sam.send(taking_back) fails e and e.kind is :forbidden
    officer.send(taking_back)
    expect ann.send(taking_back) fails e and e.message == "That answer has already been taken back."
    answer(officer, :confirmed, ["N1"])
    expect ann.send(taking_back) fails e and e.message.contains("changed since you saw it")
  })
}

test "a scrutineer's answers are set aside once they turn out to be named" with scenarios {
  play(() => {
    (officer, sue) = (with_nomination(), linked("sue", "S2"))
    answer(sue, :confirmed, ["N1"])
    answer(officer, :confirmed, ["N2"])
    match each(0, 1, 2) {
      0 => _ = officer.send(Server.names.add("W1", ["S2"]))
      1 => link(officer, "sue", "S1")
      else => link(officer, "sue", "W1")
    }

    expect refusal_of(officer, "N1") == ""
    expect refusal_of(officer, "N2").contains("already recorded")
  })
}

test "an officer who is named can't have its denials set aside by relinking their recorder"
    with scenarios {
  play(() => {
    (officer, ann) = (with_nomination(), linked("ann"))
    answer(ann, :denied, ["S1", "E1"])
    barred = if each(true, false) {
      linked("wes", "W1", :officer)
    } else {
      linked("nia", "N1", :officer)
    }

    // The refusal is the same for Bo, so it doesn't say who recorded anything.
    _ = linked("bo")
    for name in ["ann", "bo"] {
      expect link(barred, name, each("N2", "W1")) fails e and e.kind is :forbidden
    }

    expect wes(officer).tally.denied() == 2

    // They can still link a new account to anyone, and an old one to someone who isn't named.
    _ = invited("ned", :scrutineer)
    link(barred, "ned", "N2")
    link(barred, "ann", "S2")
    expect wes(officer).tally.denied() == 2
  })
}

test "an officer who is named can't free a supporter to record its answers" with scenarios {
  play(() => {
    (officer, nia) = (with_nomination(), linked("nia", "N1"))
    barred = match each(0, 1, 2) {
      0 => linked("wes", "W1", :officer)
      1 => linked("sam", "S1", :officer)
      else => invited("new", :officer).0
    }

    cover: Text? = each(none, some("S2"))
    expect link(barred, "nia", cover) fails e and e.kind is :forbidden
    expect refusal_of(nia, "N2").starts_with("You're named as a supporter")

    // An officer whom it doesn't name can still correct a mistaken link.
    link(officer, "nia", cover)
    expect refusal_of(nia, "N2") == ""
  })
}
