import calls
import server/scenarios { TestClient, move_clock }
import ./answers { answer }
import ./links { linked }
import ./main { play }
import ./names { close_names }
import ./phoning
import ./register { Details, listing }
import ./samples { with_nomination }

pub fn names_of(caller: TestClient, need: Need = :could_matter) -> List<Text> {
  caller.send(Server.call_list.all()).filter(it => it.need == need).map(it => it.name)
}

test "calls leave the list as they stop mattering, and return if they matter again" with scenarios {
  play(() => {
    officer = with_nomination()
    expect names_of(officer) == ["Eve", "Ned", "Nia", "Noor", "Sam"]
    answer(officer, :confirmed, ["N1"])
    expect names_of(officer) == ["Eve", "Sam", "Ned", "Noor"]

    // Whoever brings the second branch also brings the third head.
    ned = officer.send(Server.answers.record("W1", "N2", :confirmed))
    expect names_of(officer) == ["Eve", "Sam"] and names_of(officer, :not_needed) == ["Noor"]
    answer(officer, :confirmed, ["S1"])
    expect names_of(officer) == []

    officer.send(Server.answers.take_back(calls.Seen.of(ned), "Wrong Ned"))
    expect names_of(officer) == ["Eve", "Ned", "Noor"]
  })
}

test "a short candidate's calls are on hold until more names come, or names close" with scenarios {
  play(() => {
    officer = with_nomination()
    answer(officer, :denied, ["S1", "E1"])
    expect names_of(officer) == [] and names_of(officer, :on_hold) == ["Ned", "Nia", "Noor"]
    if each(true, false) {
      _ = officer.send(Server.names.add("W1", ["S2"]))
      expect names_of(officer) == ["Sue", "Ned", "Nia", "Noor"]
    } else {
      close_names(officer)
      expect names_of(officer, :not_needed) == ["Ned", "Nia", "Noor"]
    }
  })
}

test "one call covers every nomination but those that name the caller" with scenarios {
  play(() => {
    (officer, sam) = (with_nomination(), linked("sam", "S1"))
    _ = officer.send(Server.names.nominate("W2", ["N3", "S2", "E2", "N2"]))
    expect names_of(officer) == ["Ned", "Noor", "Eli", "Eve", "Nia", "Sam", "Sue"]
    expect officer.send(Server.call_list.card("N3")).call.questions.map(it => it.name)
      == ["Wes", "Wyn"]

    expect names_of(sam) == ["Eli", "Ned", "Noor", "Sue"]
    expect sam.send(Server.call_list.card("N3")).call.questions.map(it => it.name) == ["Wyn"]
    expect sam.send(Server.call_list.card("N1")) fails e and e.kind is :not_found
    expect sam.send(Server.phoning.start("N1")) fails e and e.kind is :not_found
    expect sam.send(Server.phoning.miss("N1", "")) fails e and e.kind is :not_found
  })
}

test "a candidate has no call list" with scenarios {
  play(() => {
    (_, wyn) = (with_nomination(), linked("wyn", "W2", :candidate))
    expect names_of(wyn) fails e and e.kind is :forbidden
    expect wyn.send(Server.phoning.start("N1")) fails e and e.kind is :forbidden
  })
}

test "someone who didn't pick up goes to the end of the list for an hour" with scenarios {
  play(() => {
    officer = with_nomination()
    _ = officer.send(Server.phoning.miss("E1", "Voicemail"))
    move_clock(59m)
    expect names_of(officer) == ["Ned", "Nia", "Noor", "Sam", "Eve"]
    move_clock(1m)
    expect names_of(officer) == ["Eve", "Ned", "Nia", "Noor", "Sam"]
  })
}

fn notes_on(caller: TestClient, member: Str) -> List<Text?> {
  caller.send(Server.call_list.card(member)).misses.map(it => it.note)
}

test "a note is read by its writer, and by those who may check all that its member is named on"
    with scenarios {
  play(() => {
    (officer, ann, wes) = (with_nomination(), linked("ann"), linked("wes", "W1"))
    _ = officer.send(Server.names.nominate("W2", ["S1", "S2"]))
    _ = ann.send(Server.phoning.miss("S1", "Abroad"))
    _ = wes.send(Server.phoning.miss("S1", "Busy"))
    _ = ann.send(Server.phoning.miss("S2", "Ill"))
    expect notes_on(officer, "S1") == ["Busy", "Abroad"]
    expect notes_on(wes, "S1") == [some("Busy"), none] and notes_on(wes, "S2") == ["Ill"]

    // Sam's note may be about Wes even once he's struck, and Sue is now Wes's supporter.
    officer.send(Server.names.strike("W1", "S1"))
    _ = officer.send(Server.names.add("W1", ["S2"]))
    _ = ann.send(Server.phoning.miss("S1", "Back soon"))
    expect notes_on(wes, "S1") == [some("Back soon"), some("Busy"), none]
    expect notes_on(wes, "S2") == [none]
  })
}

test "a new member isn't given the calls of one who had their number" with scenarios {
  play(() => {
    (officer, ann) = (with_nomination(), linked("ann"))
    _ = ann.send(Server.phoning.miss("E1", "In hospital"))
    ann.send(Server.phoning.start("E1"))
    _ = ann.send(Server.phoning.miss("N1", "Busy"))
    officer.send(Server.names.strike("W1", "E1"))
    officer.send(Server.register.remove(calls.Seen.of(listing(officer, "E1"))))
    officer.send(Server.register.add("E1", Details { name: "Ezra", branch: "East", phone: "" }))
    _ = officer.send(Server.names.add("W1", ["E1"]))

    expect notes_on(officer, "E1") == [] and notes_on(officer, "N1") == ["Busy"]
    expect officer.send(Server.call_list.card("E1")).call.line == :free
  })
}
