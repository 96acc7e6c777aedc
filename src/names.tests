import server/scenarios { TestClient, checkpoint, move_clock }
import ./election { change_election }
import ./links { linked }
import ./main { play }
import ./register_import { import_rows }
import ./samples { with_nomination }

pub fn close_names(officer: TestClient, after: Duration = -1s) {
  closing =
    (Moment.checked_from_ms(checkpoint().at) else panic("the scene's clock is sane")) + after
  change_election(officer, election => { election.names_close = closing })
}

test "a member is named once, however often and however they're typed" with scenarios {
  play(() => {
    officer = with_nomination()
    expect officer.send(Server.names.add("W1", ["n1", "S2", " s2", "N1"])) == 1
    expect officer.send(Server.names.add("W1", ["S2"])) == 0
    expect officer.send(Server.names.nominate("w1", ["E2"])) fails e
      and e.message == "Wes already has a nomination. Add these names to that one."
  })
}

test "a list that has a stranger or the candidate in it is refused whole" with scenarios {
  play(() => {
    officer = with_nomination()
    expect officer.send(Server.names.add("W1", ["S2", "X9"])) fails e
      and e.message == "Nobody on the register has the number X9."
    expect officer.send(Server.names.add("W1", ["S2", "w1"])) fails e
      and e.message == "Wes can't be one of their own supporters."
    expect officer.send(Server.names.nominate("W2", [])) fails e
      and e.message == "Name at least one supporter."
    expect officer.send(Server.names.add("W1", ["S2"])) == 1
  })
}

test "a nomination takes 500 names and no more" with scenarios {
  play(() => {
    (officer, numbers) = (with_nomination(), List.filled_by(496, i => Text("{i}")))
    rows = numbers.map(number => Text("{number},Member {number},North,")).join("\n")
    import_rows(officer, rows)
    expect officer.send(Server.names.add("W1", numbers)) fails e
      and e.message == "A nomination can have at most 500 names."
    expect officer.send(Server.names.add("W1", numbers[1..].list())) == 495
  })
}

test "no name is added once names have closed, until the officer moves the time" with scenarios {
  play(() => {
    officer = with_nomination()
    close_names(officer, after: 1h)
    expect officer.send(Server.names.add("W1", ["S2"])) == 1
    move_clock(61m)
    expect officer.send(Server.names.add("W1", ["E2"])) fails e
      and e.message.starts_with("Names have closed.")
    expect officer.send(Server.names.nominate("W2", ["E2"])) fails e
      and e.message.starts_with("Names have closed.")
    close_names(officer, after: 1h)
    expect officer.send(Server.names.add("W1", ["E2"])) == 1
  })
}

test "only an officer who isn't named on a nomination changes its names" with scenarios {
  play(() => {
    _ = with_nomination()
    other = match each(0, 1, 2) {
      0 => linked("sue", "S2")
      1 => linked("wes", "W1", :officer)
      else => linked("nia", "N1", :officer)
    }

    expect other.send(Server.names.add("W1", ["E2"])) fails e and e.kind is :forbidden
    expect other.send(Server.names.strike("W1", "N1")) fails e and e.kind is :forbidden
  })
}
