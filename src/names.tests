import calls { Edit, Seen }
import server/scenarios { TestClient, checkpoint, move_clock }
import ./answers { answer }
import ./decisions { withdraw_wes }
import ./election { all_changes, change_election }
import ./links { linked }
import ./main { play }
import ./nominations { wes }
import ./people { invited }
import ./register { Details, edit_member, listing }
import ./register_import { import_rows }
import ./samples { with_nomination, with_northern_register }

pub fn close_names(officer: TestClient, after: Duration = -1s) {
  closing =
    (Moment.checked_from_ms(checkpoint().at) else panic("the scene's clock is sane")) + after
  change_election(officer, election => { election.names_close = closing })
}

test "a member is named once, however often and however they're typed" with scenarios {
  play(() => {
    officer = with_nomination()
    expect officer.send(Server.names.add("W1", ["n1", "S2", " s2", "N1"])) == 1
    expect officer.send(Server.names.add("W1", ["S2"])) == 0
    expect officer.send(Server.names.nominate("w1", ["E2"])) fails e
      and e.message == "Wes already has a nomination. Add these names to that one."
  })
}

test "a list that has a stranger or the candidate in it is refused whole" with scenarios {
  play(() => {
    officer = with_nomination()
    expect officer.send(Server.names.add("W1", ["S2", "X9"])) fails e
      and e.message == "Nobody on the register has the number X9."
    expect officer.send(Server.names.add("W1", ["S2", "w1"])) fails e
      and e.message == "Wes can't be one of their own supporters."
    expect officer.send(Server.names.nominate("W2", [])) fails e
      and e.message == "Name at least one supporter."
    expect officer.send(Server.names.add("W1", ["S2"])) == 1
  })
}

test "a nomination takes 500 names and no more" with scenarios {
  play(() => {
    (officer, numbers) = (with_nomination(), List.filled_by(496, i => Text("{i}")))
    rows = numbers.map(number => Text("{number},Member {number},North,")).join("\n")
    import_rows(officer, rows)
    expect officer.send(Server.names.add("W1", numbers)) fails e
      and e.message == "A nomination can have at most 500 names."
    expect officer.send(Server.names.add("W1", numbers[1..].list())) == 495
  })
}

test "no name is added once names have closed, until the officer moves the time" with scenarios {
  play(() => {
    officer = with_nomination()
    close_names(officer, after: 1h)
    expect officer.send(Server.names.add("W1", ["S2"])) == 1
    move_clock(61m)
    expect officer.send(Server.names.add("W1", ["E2"])) fails e
      and e.message.starts_with("Names have closed.")
    expect officer.send(Server.names.nominate("W2", ["E2"])) fails e
      and e.message.starts_with("Names have closed.")
    close_names(officer, after: 1h)
    expect officer.send(Server.names.add("W1", ["E2"])) == 1
  })
}

test "only an officer who isn't named on a nomination changes its names" with scenarios {
  play(() => {
    _ = with_nomination()
    other = match each(0, 1, 2) {
      0 => linked("sue", "S2")
      1 => linked("wes", "W1", :officer)
      else => linked("nia", "N1", :officer)
    }

    expect other.send(Server.names.add("W1", ["E2"])) fails e and e.kind is :forbidden
    expect other.send(Server.names.strike("W1", "N1")) fails e and e.kind is :forbidden
  })
}

test "a member stays on the register for as long as a nomination names them" with scenarios {
  play(() => {
    officer = with_nomination()
    expect officer.send(Server.register.remove(Seen.of(listing(officer, each("W1", "E1"))))) fails e
      and e.message.ends_with("is on a nomination, so they have to stay on the register.")
    officer.send(Server.names.strike("W1", "E1"))
    officer.send(Server.register.remove(Seen.of(listing(officer, "E1"))))
  })
}

test "a change to a member's details goes in the election's history, named or not" with scenarios {
  play(() => {
    officer = with_nomination()
    import_rows(officer, "N1,Nina,East,999\nN2,Ned,North,555 0101\nS2,Susan,East,999")
    expect all_changes(officer)[..8].map(it => it.text) == [
      "Imported 3 members, 0 of them new.",
      "Renamed Sue (S2) to Susan.",
      "Changed the phone number of Sue (S2).",
      "Moved Sue (S2) from South to East.",
      "Renamed Nia (N1) to Nina.",
      "Changed the phone number of Nia (N1).",
      "Moved Nia (N1) from North to East.",
      "Recorded that Returning officer isn't a member.",
    ]
  })
}

test "an officer who is named can't make up the branch count by moving a supporter" with scenarios {
  play(() => {
    officer = with_nomination()
    answer(officer, :confirmed, ["N1", "N2", "N3"])
    answer(officer, :denied, ["S1", "E1"])
    barred = match each(0, 1, 2) {
      0 => linked("wes", "W1", :officer)
      1 => linked("sam", "S1", :officer)
      else => invited("new", :officer).0  // Until they're linked, they could be anyone.
    }

    expect edit_member(barred, "N1", it => { it.branch = "West" }) fails e
      and e.kind is :forbidden
      and e.message
        == "Nia is named on a nomination that you can't change, so another returning officer has to change their details."
    expect import_rows(barred, "N1,Nia,West,555 0100") fails e
      and e.message.starts_with("Line 2: Nia is named on a nomination that you can't change")
    expect wes(officer).standing == :needs_names

    // They still keep the rest of the register.
    edit_member(barred, "S2", it => { it.branch = "West" })
    import_rows(barred, "N1,Nia,North,555 0100")
    edit_member(officer, "N1", it => { it.branch = "West" })
    expect wes(officer).standing == :ready
  })
}

test "every nomination that names a member has a say in who moves them, even a withdrawn one"
    with scenarios {
  play(() => {
    officer = with_nomination()
    _ = officer.send(Server.names.nominate("E2", ["N1", "S2"]))
    withdraw_wes(officer)
    named = linked("wes", "W1", :officer)
    expect edit_member(named, "N1", it => { it.branch = "West" }) fails e and e.kind is :forbidden
    edit_member(named, "S2", it => { it.branch = "West" })
  })
}

test "an officer who is named can't have a supporter's call go to someone else" with scenarios {
  play(() => {
    officer = with_nomination()
    barred = match each(0, 1, 2) {
      0 => linked("wes", "W1", :officer)
      1 => linked("nia", "N1", :officer)
      else => invited("new", :officer).0
    }

    sam = listing(officer, "S1").details
    friend = each(Details { ..sam, phone: "555 0199" }, Details { ..sam, name: "Sam's wife" })
    editing = Server.register.update("S1", Edit.of(sam, friend))
    expect barred.send(editing) fails e and e.kind is :forbidden
    expect import_rows(barred, "S1,{friend.name},South,{friend.phone}") fails e
      and e.message.starts_with("Line 2: Sam is named on a nomination that you can't change")
    expect listing(officer, "S1").details == sam
    expect officer.send(editing) == friend
  })
}

test "an officer who is named can't have the calls ask about another name" with scenarios {
  play(() => {
    officer = with_northern_register()
    _ = officer.send(Server.names.nominate("1", ["2", "3", "4", "5"]))
    (standing, backing) = (linked("wes", "1", :officer), linked("ada", "2", :officer))
    unlinked = invited("new", :officer).0
    if each(false, true) { withdraw_wes(officer) }

    (was, history) = (listing(officer, "1").details, all_changes(officer))
    sheet = "number,name,branch,phone\n7,Ann,North,\n1,Val,North,555 0101"
    why = "Wes has a nomination that you can't change, so another returning officer has to change their name."
    for barred in [standing, backing, unlinked] {
      expect edit_member(barred, "1", it => { it.name = "Val" }) fails e
        and e.kind is :forbidden
        and e.message == why
      expect barred.send(Server.register_import.from_text(sheet)) fails e
        and e.message == "Line 3: {why} Nothing was imported."
    }

    expect listing(officer, "1").details == was and all_changes(officer) == history
    expect officer.send(Server.register.suggest("Ann")).is_empty()

    // He still keeps the rest of the register, and of his own row.
    expect standing.send(Server.register_import.from_text(sheet.replace("Val", "Wes"))).added == 1
    moved = Details { ..was, branch: "South", phone: "555 0199" }
    expect standing.send(Server.register.update("1", Edit.of(was, moved))) == moved
    edit_member(standing, "6", it => { it.name = "Valerie" })

    edit_member(officer, "1", it => { it.name = "Wesley" })
    expect all_changes(officer)[0].text == "Renamed Wes (1) to Wesley."
  })
}
