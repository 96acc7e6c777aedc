import calls { Seen }
import test_tabs { css }
import server/scenarios
import ./answers { answer }
import ./decisions { declare_wes_invalid, declare_wes_valid, reopen_wes, withdraw_wes }
import ./election { all_changes, require_tries }
import ./links { link, linked }
import ./main { play }
import ./names { close_names }
import ./nominations { wes }
import ./register { edit_member, listing }
import ./register_import { import_rows }
import ./samples { Staff, miss_cy, with_a_try_by_tam, with_cy_not_reached, with_cy_to_ring }
import ./tries { Tried, add_name, cy, cy_is_not_reached, cy_row, last_lines, tab_of }

// ## Settings and decisions

test "a change of either setting applies to earlier tries, and the history has each move"
    with scenarios {
  play(() => {
    officer = with_cy_not_reached().officer
    require_tries(officer, 3, 2)
    expect cy(officer) == "2 of 3"
    require_tries(officer, 2, 2)
    expect cy(officer) == "not_reached"
    require_tries(officer, 5, 0)
    require_tries(officer, 6, 0)
    expect cy(officer) == "5 of 6"
    expect last_lines(officer, 4) == [
      cy_is_not_reached,
      "Cy (4, South) is yet to answer again, since the election now requires 3 tries, with 2 hours between tries.",
      "Cy (4, South) is not reached, since the election now requires 2 tries, with 2 hours between tries.",
      "Cy (4, South) is yet to answer again, since the election now requires 6 tries, with 0 hours between tries.",
    ]

    answer(officer, :confirmed, ["4"], candidate: "1")
    declare_wes_valid(officer)
    expect require_tries(officer, 3, 1) fails e and e.message.ends_with("Reopen them first.")
  })
}

test "a withdrawn nomination gains no tries, and keeps its settings until it's reopened"
    with scenarios {
  play(() => {
    officer = with_cy_to_ring().officer
    require_tries(officer, 4, 1)
    miss_cy(officer, [0h, 1h])
    withdraw_wes(officer)
    expect cy_row(officer).tried == Tried { counted: 2, needed: 4, next_counts: none }
    was = wes(officer).revision
    miss_cy(officer, [1h, 1h])
    require_tries(officer, 2, 1)
    expect cy(officer) == "2 of 4" and wes(officer).revision == was

    reopen_wes(officer)
    expect cy(officer) == "not_reached"
      and last_lines(officer, 2) == [
        "Reopened it: Appeal",
        "Cy (4, South) is not reached, since the election now requires 2 tries, with 1 hour between tries.",
      ]

    withdraw_wes(officer)
    require_tries(officer, 3, 1)
    expect cy(officer) == "not_reached" and tab_of(officer, "Cy") is none
    reopen_wes(officer)
    expect cy(officer) == "2 of 3"
  })
}

test "one who's not reached can make it invalid, and can still answer once it's reopened"
    with scenarios, test_tabs {
  play(() => {
    Staff { officer, sam, .. } = with_cy_not_reached()
    close_names(officer)
    expect wes(officer).standing == :cannot_qualify
    expect (tab_of(sam, "Cy"), tab_of(sam, "Bob")) == (:not_reached, :not_needed)
    tab = officer.open_tab("/nominations/1")
    tab.click("Declare invalid")
    expect tab.texts(css("dialog .alert")) == ["1 supporter wasn't reached."]
    tab.type("Reason", "One branch only")
    tab.click("Confirm")
    expect wes(officer).standing == :invalid

    reopen_wes(officer)
    expect cy(officer) == "not_reached" and last_lines(officer, 1) == ["Reopened it: Appeal"]
    recorded = sam.send(Server.answers.record("1", "4", :confirmed))
    expect wes(officer).standing == :ready
    sam.send(Server.answers.take_back(Seen.of(recorded), "Misheard"))
    expect cy(officer) == "0 of 3" and wes(officer).standing == :checking
  })
}

// ## New numbers, and callers who are named

const cy_has_new_phone = "Cy (4, South) is yet to answer again, since their phone number changed."
const tam_set_aside = "Cy (4, South) is yet to answer again, since the tries made by anyone named on this nomination (tam) were set aside."

test "a new phone number starts the tries again on each nomination, and a new name doesn't"
    with scenarios {
  play(() => {
    officer = with_cy_not_reached().officer
    _ = officer.send(Server.names.nominate("6", ["4"]))
    miss_cy(officer, [0h])
    import_rows(officer, "4,Cyril,South,555 0104")
    expect wes(officer).tally.not_reached == 1
    import_rows(officer, "4,Cy,South,555 0104\n3,Bob,North,555 0198")
    expect import_rows(officer, "4,Cy,South,555 0199\n7,Gus,Nroth,") fails e and e.kind is :invalid
    expect cy(officer) == "not_reached" and cy(officer, "6") == "1 of 3"

    if each(true, false) {
      import_rows(officer, "4,Cy,South,555 0199")
    } else {
      edit_member(officer, "4", it => { it.phone = "555 0199" })
    }

    expect cy(officer) == "0 of 3" and cy(officer, "6") == "0 of 3"
    expect wes(officer).standing == :checking
    expect last_lines(officer, 2) == [cy_is_not_reached, cy_has_new_phone]
  })
}

test "a respelled phone number is in the election's history, and only new digits restart the tries"
    with scenarios {
  play(() => {
    Staff { officer, sam, .. } = with_cy_to_ring()
    miss_cy(sam, [0h, 1h, 1h])
    import_rows(officer, "4,Cy,South,(555) 01-04")
    expect listing(officer, "4").details.phone == "(555) 01-04"
    expect all_changes(officer)[1].text == "Changed the phone number of Cy (4)."
    expect cy(officer) == "not_reached" and last_lines(officer, 1) == [cy_is_not_reached]

    edit_member(officer, "4", it => { it.phone = "555 0140" })
    expect cy(officer) == "0 of 3"
      and last_lines(officer, 2) == [cy_is_not_reached, cy_has_new_phone]
  })
}

test "a nomination that isn't open has nothing to catch up on after a respelling" with scenarios {
  play(() => {
    officer = with_cy_not_reached().officer
    withdraw_wes(officer)
    edit_member(officer, "4", it => { it.phone = "5550104" })
    reopen_wes(officer)
    expect cy(officer) == "not_reached"
  })
}

test "an invalid nomination catches up with a new phone number when it's reopened" with scenarios {
  play(() => {
    officer = with_cy_not_reached().officer
    close_names(officer)
    declare_wes_invalid(officer)
    was = wes(officer)
    import_rows(officer, "4,Cy,South,555 0199")
    expect listing(officer, "4").details.phone == "555 0199"
    if each(false, true) { import_rows(officer, "4,Cy,South,555 0104") }
    expect cy(officer) == "not_reached" and wes(officer) == was

    reopen_wes(officer)
    expect cy(officer) == "0 of 3" and wes(officer).standing == :checking
    expect last_lines(officer, 2) == ["Reopened it: Appeal", cy_has_new_phone]
  })
}

test "tries are set aside for good once their maker is named, and the rest are counted again"
    with scenarios {
  play(() => {
    officer = with_a_try_by_tam()
    match each(0, 1, 2) {
      0 => add_name(officer, "5")
      1 => link(officer, "tam", "3")
      else => link(officer, "tam", "1")
    }

    expect cy(officer) == "2 of 3" and wes(officer).standing == :checking
    expect last_lines(officer, 1) == [tam_set_aside]
    link(officer, "tam", none)
    expect cy(officer) == "2 of 3"
  })
}

test "a nomination that isn't open has its tries set aside when it's reopened" with scenarios {
  play(() => {
    officer = with_a_try_by_tam()
    withdraw_wes(officer)
    was = wes(officer)
    link(officer, "tam", "3")
    if each(false, true) { link(officer, "tam", "5") }
    expect cy(officer) == "not_reached" and wes(officer) == was
    reopen_wes(officer)
    expect cy(officer) == "2 of 3" and last_lines(officer, 1) == [tam_set_aside]
  })
}

test "an officer who adds their own name has their tries set aside" with scenarios {
  play(() => {
    (sam, val) = (with_cy_to_ring().sam, linked("val", "6", :officer))
    miss_cy(val, [0h, 1h, 1h])
    add_name(val, "6")
    expect cy(sam) == "0 of 3"
  })
}
