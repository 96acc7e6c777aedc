import tasks
import test_tabs { css }
import server/scenarios { TestClient, move_clock, wait }
import ./account { signed_in }
import ./answers { answer }
import ./call_list { MissedCall, names_of }
import ./decisions { declare_wes_invalid, reopen_wes, withdraw_wes }
import ./election { require_tries }
import ./links { link, linked }
import ./main { play }
import ./names { close_names }
import ./nominations { wes }
import ./samples { Staff, miss_cy, with_a_try_by_tam, with_cy_to_ring, with_nomination }
import ./tries { add_name, cy, cy_as_seen, cy_is_not_reached, last_lines, strike }

// ## Starting a call

test "of several people who start one call at once, just one gets the number" with scenarios {
  play(() => {
    callers = [with_nomination(), linked("ann"), linked("bo")]
    simulate(only: [], () => {
      _ = tasks.map_index(3, i => callers[i].post_call(Server.phoning.start("N1")))
      expect callers.filter_map(it => it.send(Server.call_list.card("N1")).phone) == ["555 0100"]
    })
  })
}

test "a member is reserved until their caller moves on, or ten minutes pass" with scenarios {
  play(() => {
    (officer, ann) = (with_nomination(), linked("ann"))
    ann.send(Server.phoning.start("E1"))
    officer.send(Server.phoning.finish("E1"))
    move_clock(9m)
    expect officer.send(Server.phoning.start("E1")) fails e
      and e.message == "ann is calling Eve right now."
    expect names_of(officer) == ["Ned", "Nia", "Noor", "Sam", "Eve"]
    match each(0, 1, 2) {
      0 => ann.send(Server.phoning.finish("E1"))
      1 => ann.send(Server.phoning.start("N1"))
      else => move_clock(1m)
    }

    officer.send(Server.phoning.start("E1"))
  })
}

// ## Removing a missed call

// The member's missed calls, with the oldest first.
pub fn misses_of(client: TestClient, member: Str = "4") -> List<MissedCall> {
  client.send(Server.call_list.card(member)).misses.reversed()
}

pub fn remove_missed(client: TestClient, missed: MissedCall, member: Str = "4") {
  client.send(Server.phoning.remove_miss(member, missed.id))
}

pub const cy_has_one_fewer =
  "Cy (4, South) is yet to answer again, since a missed call was removed."

test "Undo removes a missed call, from the call that No answer went on to"
    with scenarios, test_tabs {
  play(() => {
    Staff { officer, sam, .. } = with_cy_to_ring()
    _ = officer.send(Server.names.nominate("6", ["4", "5"]))
    tab = sam.open_tab("/calls/4")
    expect tab.texts(css(".queue strong")) == ["Cy", "Di"]
    tab.type("Note", "Voicemail")
    tab.click("No answer")
    expect tab.address() == "/calls/5" and tab.texts(css(".queue strong")) == ["Di", "Cy"]
    expect tab.is_visible("No answer from Cy.")

    tab.click("Undo")
    expect tab.texts(css(".queue strong")) == ["Cy", "Di"]
    expect tab.texts(css(".queue small")) == ["South · for Val, Wes", "North · for Val"]
    tab.click(css(".queue strong", text: "Cy"))
    expect tab.count(css(".misses li")) == 0 and not tab.screen().contains("Voicemail")
    expect tab.value("Note") == "" and tab.texts(css(".tries")) == ["0 of 3 tries", "0 of 3 tries"]
  })
}

test "after a second press of No answer, each Undo is for its own call" with scenarios, test_tabs {
  play(() => {
    Staff { officer, sam, .. } = with_cy_to_ring()
    _ = officer.send(Server.names.nominate("6", ["4", "5"]))
    tab = sam.open_tab("/calls/4")
    for _ in 0..2 { tab.click("No answer") }
    expect tab.is_visible("No answer from Cy.") and tab.is_visible("No answer from Di.")
    tab.click(css(".toast:first-child button", text: "Undo"))  // The newest is on top.
    expect misses_of(sam).size == 1 and misses_of(sam, "5").is_empty()
  })
}

test "Undo brings back someone whom that press gave up on, even if a reply is lost"
    with scenarios, test_tabs {
  play(() => {
    sam = with_cy_to_ring().sam
    miss_cy(sam, [0h, 1h])
    move_clock(1h)
    tab = sam.open_tab("/calls/4")
    tab.set_network(
      :lost_reply(1),
      only: each("/_calls/phoning/miss", "/_calls/phoning/remove_miss"),
    )
    tab.click("No answer")
    wait(3s)
    expect cy(sam) == "not_reached" and tab.address() == "/calls"
    tab.click("Undo")
    wait(3s)
    expect cy(sam) == "2 of 3" and last_lines(sam, 2) == [cy_is_not_reached, cy_has_one_fewer]
    expect not tab.screen().contains("already been removed")
  })
}

fn remove_button(time: Str) -> Text { "Remove the missed call on Mar 1, 2027, {time} AM" }

test "Remove asks first, and a supporter who's left with too few tries is yet to answer again"
    with scenarios, test_tabs {
  play(() => {
    sam = with_cy_to_ring().sam
    miss_cy(sam, [0h, 1h, 1h])
    (call, page) = (sam.open_tab("/calls/4"), sam.open_tab("/nominations/1"))
    was = sam.send(Server.nominations.detail("1"))
    call.click(remove_button("10:00"))
    expect call.has_text(css("dialog"), "Remove the missed call to Cy on Mar 1, 2027, 10:00 AM?")
    call.click("Cancel")
    expect sam.send(Server.nominations.detail("1")) == was and call.count(css(".misses li")) == 3
    expect page.texts(css(".verdict .badge")) == ["Needs more names"]

    wait(5m)
    call.click(remove_button("10:00"))
    call.click(css("dialog button", text: "Remove"))
    wait(5s)
    expect call.texts(css(".tries"))
      == ["2 of 3 tries · the next counts from Mar 1, 2027, 12:00:00 PM"]
    expect call.texts(css(".misses p"))
      == ["11:00", "9:00"].map(time => Text("sam got no answer on Mar 1, 2027, {time} AM"))
    expect call.texts(css(".queue small")).has("South · for Wes · tried 2 times")
    expect page.texts(css(".verdict .badge")) == ["Being checked"]
    lines = page.texts(css(".history p"))
    expect lines[0] == cy_has_one_fewer and lines.size == was.history.size + 1
  })
}

test "Remove is only offered to whoever recorded the missed call" with scenarios, test_tabs {
  play(() => {
    Staff { officer, sam, tam } = with_cy_to_ring()
    _ = officer.send(Server.names.nominate("6", ["4", "5"]))
    miss_cy(tam, [0h])
    miss_cy(sam, [1h, 1h])
    offered: List<(TestClient, List<Text>)> = [
      (officer, []),
      (sam, ["10:00", "11:00"]),
      (tam, ["9:00"]),
    ]
    for (client, own) in offered {
      tab = client.open_tab("/calls/4")
      expect tab.count(css(".misses li")) == 3 and tab.count(css(".misses button")) == own.size
      expect own.all(time => tab.is_visible(remove_button(time)))
    }
  })
}

test "Remove takes the call that was asked about, even if the list has moved meanwhile"
    with scenarios, test_tabs {
  play(() => {
    sam = with_cy_to_ring().sam
    miss_cy(sam, [0h, 1h])
    (tab, missed) = (sam.open_tab("/calls/4"), misses_of(sam))
    tab.click(remove_button("9:00"))
    miss_cy(sam, [1m])
    wait(5s)
    tab.click(css("dialog button", text: "Remove"))
    expect misses_of(sam).size == 2 and misses_of(sam)[0] == missed[1]
  })
}

test "a second tab is told that the missed call has already gone" with scenarios, test_tabs {
  play(() => {
    sam = with_cy_to_ring().sam
    miss_cy(sam, [0h, 1h, 1h])
    tabs = [sam.open_tab("/calls/4"), sam.open_tab("/calls/4")]
    tabs[0].set_network(:late_request(3s), only: "/_calls/phoning/remove_miss")
    for tab in tabs {
      tab.click(remove_button("10:00"))
      tab.click(css("dialog button", text: "Remove"))
    }

    wait(5s)
    expect tabs[0].has_text(css("body"), "That missed call has already been removed.")
    expect cy(sam) == "2 of 3" and tabs.all(tab => tab.count(css(".misses li")) == 2)
  })
}

test "the tries that are left are counted afresh, and only a move adds to the history"
    with scenarios {
  play(() => {
    sam = with_cy_to_ring().sam
    miss_cy(sam, [0m, 30m, 1h, 1h])
    (missed, was) = (misses_of(sam), wes(sam))
    remove_missed(sam, missed[0])
    expect cy(sam) == "not_reached"
      and wes(sam) == was
      and last_lines(sam, 1) == [cy_is_not_reached]

    remove_missed(sam, missed[2])
    expect cy(sam) == "2 of 3" and last_lines(sam, 2) == [cy_is_not_reached, cy_has_one_fewer]
    expect misses_of(sam) == [missed[1], missed[3]]
  })
}

test "a missed call is removed by whoever recorded it, from each nomination that it's a try on"
    with scenarios {
  play(() => {
    Staff { officer, sam, tam } = with_cy_to_ring()
    _ = officer.send(Server.names.nominate("6", ["4", "5"]))
    miss_cy(tam, [0h])
    miss_cy(sam, [1h, 1h])
    missed = misses_of(sam)
    for other in [copy sam, copy officer] {
      expect remove_missed(other, missed[0]) fails e
        and e.message == "Only whoever recorded a missed call can remove it."
    }

    expect misses_of(sam) == missed and (cy(sam), cy(sam, "6")) == ("not_reached", "2 of 3")
    remove_missed(sam, missed[1])
    expect (cy(sam), cy(sam, "6")) == ("2 of 3", "1 of 3")
    remove_missed(tam, missed[0])
    expect (cy(sam), cy(sam, "6")) == ("1 of 3", "1 of 3")
  })
}

test "removing a call that's no longer a try changes no try or answer, and is done once"
    with scenarios {
  play(() => {
    sam = with_cy_to_ring().sam
    miss_cy(sam, [0h, 1h, 1h])
    sam.send(Server.tries.try_again(cy_as_seen(sam), "Home"))
    miss_cy(sam, [1h])
    missed = misses_of(sam)
    remove_missed(sam, missed[1])
    expect remove_missed(sam, missed[1]) fails e
      and e.message == "That missed call has already been removed."
    expect cy(sam) == "1 of 3" and misses_of(sam) == [missed[0], missed[2], missed[3]]

    answer(sam, :confirmed, ["4"], candidate: "1")
    remove_missed(sam, missed[3])
    expect cy(sam) == "confirmed" and wes(sam).standing == :ready
  })
}

// The store's clock stands still through a short step back.
fn stop_the_clock() { move_clock(-30s) }

test "of two missed calls at the same instant, only one goes, with only its own try"
    with scenarios {
  play(() => {
    Staff { officer, sam, .. } = with_cy_to_ring()
    require_tries(officer, 3, 0)
    _ = sam.send(Server.phoning.miss("4", "One"))
    stop_the_clock()
    if each(false, true) {
      strike(officer, "4")
      add_name(officer, "4")
    }

    _ = sam.send(Server.phoning.miss("4", "Two"))
    missed = misses_of(sam)
    expect missed[0].at == missed[1].at
    remove_missed(sam, missed[0])
    expect cy(sam) == "1 of 3" and misses_of(sam).map(it => it.note) == [some("Two")]
  })
}

test "a member's hour at the end of the list goes by the latest missed call that's left"
    with scenarios {
  play(() => {
    sam = with_cy_to_ring().sam
    miss_cy(sam, [0m, 50m, 20m])
    missed = misses_of(sam)
    for (position, left, is_resting) in [(2, 2, true), (1, 1, false)] {
      remove_missed(sam, missed[position])
      call = copy sam.send(Server.call_list.all())[0]
      expect (call.name, call.missed, call.is_resting) == ("Cy", left, is_resting)
    }
  })
}

test "a decided nomination loses the try of a removed call when it's reopened" with scenarios {
  play(() => {
    Staff { officer, sam, .. } = with_cy_to_ring()
    _ = officer.send(Server.names.nominate("6", ["4", "5"]))
    miss_cy(sam, [0h, 1h, 1h])
    close_names(officer)
    if each(true, false) { declare_wes_invalid(officer) } else { withdraw_wes(officer) }

    was = wes(officer)
    remove_missed(sam, misses_of(sam)[1])
    expect misses_of(sam).size == 2 and cy(sam, "6") == "2 of 3"
    expect cy(sam) == "not_reached" and wes(officer) == was

    reopen_wes(officer)
    expect cy(sam) == "2 of 3" and wes(officer).standing == :checking
    expect last_lines(officer, 2) == ["Reopened it: Appeal", cy_has_one_fewer]
  })
}

test "reopening gives both reasons if a call was removed and another's maker was named"
    with scenarios {
  play(() => {
    (officer, sam) = (with_a_try_by_tam(), signed_in("sam"))
    withdraw_wes(officer)
    remove_missed(sam, misses_of(sam)[3])
    link(officer, "tam", "3")
    reopen_wes(officer)
    expect cy(officer) == "1 of 3"
      and last_lines(officer, 1) == [
        "Cy (4, South) is yet to answer again, since a missed call was removed and the tries made by anyone named on this nomination (tam) were set aside.",
      ]
  })
}

test "someone who has since been named removes their call, and changes nothing on that nomination"
    with scenarios {
  play(() => {
    (officer, tam) = (with_a_try_by_tam(), signed_in("tam"))
    if each(false, true) { withdraw_wes(officer) }
    link(officer, "tam", "3")
    was = officer.send(Server.nominations.detail("1"))
    remove_missed(tam, misses_of(officer)[0])
    expect misses_of(officer).size == 3 and officer.send(Server.nominations.detail("1")) == was
  })
}

test "a removal is refused if a clock that was set back would leave someone not reached"
    with scenarios {
  play(() => {
    Staff { officer, sam, .. } = with_cy_to_ring()
    miss_cy(sam, [5h, -4h, 1h, 1h])
    if each(false, true) { withdraw_wes(officer) }
    expect remove_missed(sam, misses_of(sam)[0]) fails e and e.message.contains("set back")
    expect cy(sam) == "1 of 3" and misses_of(sam).size == 4
  })
}

test "two removals of one call and a new miss, all at once, leave the right tries" with scenarios {
  play(() => {
    Staff { officer, sam, tam } = with_cy_to_ring()
    require_tries(officer, 3, 0)
    miss_cy(sam, [0h, 0h])
    id = copy misses_of(sam)[0].id
    crossing = [
      sam.new_call(Server.phoning.remove_miss("4", id)),
      sam.new_call(Server.phoning.remove_miss("4", id)),
      tam.new_call(Server.phoning.miss("4", "")),
    ]

    simulate(only: [], () => {
      statuses = tasks.map_index(3, i => crossing[i].send().status())
      expect statuses.count(it => it < 300) == 2 and statuses[2] < 300
      expect statuses.all(it => it < 500)
      expect cy(officer) == "2 of 3" and misses_of(officer).map(it => it.by) == ["sam", "tam"]
    })
  })
}
