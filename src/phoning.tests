// A scrutineer at the call screen.
import test_tabs { BrowserTab, browser_only, css }
import server/scenarios { wait }
import ./answers { answer }
import ./election { require_support, require_tries }
import ./links { linked }
import ./main { play }
import ./names
import ./nominations { wes }
import ./register { edit_member }
import ./samples { with_nomination, with_northern_nomination }

test "a scrutineer works down the list until there's nobody left to ring"
    with scenarios, test_tabs {
  play(() => {
    _ = with_nomination()
    tab = linked("ann").open_tab("/calls")
    tab.click("Begin with Eve")
    expect not tab.is_visible("555 0105")
    tab.click("Start the call")
    expect tab.attribute("555 0105", "href") == "tel:5550105"
    tab.click("Confirmed backing Wes")
    tab.click("Next call")

    expect tab.address() == "/calls/N2"
    tab.type("Note", "Try after six")
    tab.click("No answer")
    expect tab.texts(css(".queue small"))
      == ["North · for Wes", "North · for Wes", "South · for Wes", "North · for Wes · tried 1 time"]
    tab.click("Denied backing Wes")
    tab.click("Next call")
    tab.click("Confirmed backing Wes")
    expect tab.texts(css(".queue strong")) == ["Sam", "Ned"]
    expect tab.texts(css(".queue .badge")) == ["A yes qualifies it", "A yes qualifies it"]

    tab.click("Next call")
    tab.click("Confirmed backing Wes")
    expect tab.texts(css("[role=tab]"))
      == ["Could matter (0)", "On hold (0)", "Not reached (0)", "Not needed (1)"]
    tab.click("Not needed (1)")
    tab.click(css(".queue a"))
    expect tab.has_text(css(".misses"), "Try after six")
  })
}

test "Undo takes back a slip, even from the next call" with scenarios, test_tabs {
  play(() => {
    officer = with_nomination()
    tab = officer.open_tab("/calls/N1")
    tab.click("Denied backing Wes")
    tab.click("Next call")
    expect wes(officer).tally.denied() == 1
    tab.click("Undo")
    expect wes(officer).tally.denied() == 0 and tab.is_visible("Could matter (5)")
  })
}

test "Undo is offered for ten seconds, even on another screen" with scenarios, test_tabs {
  play(() => {
    officer = with_nomination()
    tab = officer.open_tab("/calls/N1")
    tab.click(each("Denied backing Wes", "No answer"))
    tab.click("Nominations")
    wait(9s)
    expect tab.count("Undo") == 1
    if each(true, false) { tab.click("Undo") } else { wait(2s) }
    tab.click("Calls")
    expect tab.count("Undo") == 0
  })
}

test "each scrutineer sees whom the other is ringing" with scenarios, test_tabs {
  play(() => {
    (first, second) = (with_nomination().open_tab("/calls/E1"), linked("ann").open_tab("/calls/E1"))
    second.click("Start the call")
    wait(5s)
    expect first.is_visible("ann is calling them right now.")
      and not first.is_visible("Start the call")
    expect first.texts(css(".queue .badge")).last() == "ann is calling"
  })
}

test "a screen that's out of date can't overwrite an answer, and says why"
    with scenarios, test_tabs {
  play(() => {
    (officer, tab) = (with_nomination(), linked("ann").open_tab("/calls/N1"))
    tab.set_network(:late_request(3s), only: "/_calls/answers/record")
    tab.click("Confirmed backing Wes")
    answer(officer, :denied, ["N1"])
    wait(5s)
    expect tab.has_text(css("body"), "Returning officer has already recorded that Nia denied it.")
    expect tab.texts(css(".answer .status")) == ["Denied"]
  })
}

test "an answer whose reply is lost is recorded once" with scenarios, test_tabs {
  play(() => {
    officer = with_nomination()
    tab = officer.open_tab("/calls/N1")
    tab.set_network(:lost_reply(1), only: "/_calls/answers/record")
    tab.click("Confirmed backing Wes")
    wait(5s)
    expect tab.is_visible("Nia confirmed backing Wes.") and wes(officer).tally.confirmed.heads == 1
  })
}

test "a scrutineer is told whose calls they can't make" with scenarios, test_tabs {
  play(() => {
    _ = with_nomination()
    tab = linked("sam", "S1").open_tab("/calls")
    expect tab.is_visible("Someone else has to make the calls for Wes.")
      and tab.count(css(".queue li")) == 0
  })
}

test "a candidate who rings their own supporter for a rival is told that notes are hidden"
    with scenarios, test_tabs {
  play(() => {
    officer = with_nomination()
    _ = officer.send(Server.names.nominate("W2", ["S1"]))
    _ = officer.send(Server.phoning.miss("S1", "Abroad"))
    tab = linked("wes", "W1").open_tab("/calls/S1")
    expect tab.has_text(css(".misses"), "Any note is hidden")
      and not tab.screen().contains("Abroad")
  })
}

test "Next call goes on down the list, past anyone whom a colleague is ringing"
    with scenarios, test_tabs {
  play(() => {
    tab = with_nomination().open_tab("/calls/E1")
    linked("ann").send(Server.phoning.start("N1"))
    wait(5s)
    for member in ["N2", "N3", "S1", "E1"] {
      tab.click("Next call")
      expect tab.address() == "/calls/{member}"
    }
  })
}

test "No answer gets to everyone before it gets to anyone twice" with scenarios, test_tabs {
  play(() => {
    tab = with_northern_nomination().open_tab("/calls/3")
    for name in ["Cy", "Di", "Ada", "Bob"] {
      tab.click("No answer")
      expect tab.texts(css(".call h2")) == [name]
    }
  })
}

test "No answer goes on from where the member was, even if the list hears of the miss first"
    with scenarios, test_tabs {
  play(() => {
    tab = with_northern_nomination().open_tab("/calls/3")
    tab.set_network(each(:late_reply(1500ms), :lost_reply(1)), only: "/_calls/phoning/miss")
    tab.click("No answer")
    wait(10s)
    expect tab.texts(css(".call h2")) == ["Cy"]
  })
}

test "No answer passes over the calls that giving up on that member has put on hold"
    with scenarios, test_tabs {
  play(() => {
    officer = with_northern_nomination()
    require_tries(officer, 1, 1)
    answer(officer, :denied, ["2", "3"], candidate: "1")
    has_rival = each(false, true)
    if has_rival {
      _ = officer.send(Server.names.nominate("2", ["1", "3", "6"]))
    }

    tab = officer.open_tab("/calls/4")
    tab.click("No answer")
    expect tab.address() == if has_rival { "/calls/3" } else { "/calls" }
  })
}

test "Next call passes over someone who was missed, for an hour" with scenarios, test_tabs {
  play(() => {
    tab = with_northern_nomination().open_tab("/calls/5")
    tab.click("No answer")
    expect tab.texts(css(".call h2")) == ["Ada"]
    for name in ["Bob", "Cy", "Ada"] {
      tab.click("Next call")
      expect tab.texts(css(".call h2")) == [name]
    }

    tab.click(css(".queue strong", text: "Di"))
    expect tab.texts(css(".call h2")) == ["Di"]
    tab.click(css(".queue strong", text: "Cy"))
    wait(61m)
    tab.click("Next call")
    expect tab.texts(css(".call h2")) == ["Di"]
  })
}

fn on_call(tab: BrowserTab) -> Text { tab.texts(css(".call h2")).join("") }

test "Next call goes on down the list from a call that has been started" with scenarios, test_tabs {
  play(() => {
    _ = with_northern_nomination()
    tab = linked("sam").open_tab("/calls/2")
    for name in ["Bob", "Cy", "Di", "Ada"] {
      tab.click("Start the call")
      tab.click("Next call")
      expect on_call(tab) == name
    }
  })
}

test "No answer goes on down the list from a call that has been started" with scenarios, test_tabs {
  play(() => {
    _ = with_northern_nomination()
    tab = linked("sam").open_tab("/calls/4")
    tab.click("Start the call")
    tab.click("No answer")
    expect on_call(tab) == "Di"
    for name in ["Ada", "Bob", "Di"] {
      tab.click("Start the call")
      tab.click("Next call")
      expect on_call(tab) == name
    }
  })
}

test "Next call goes on down the list after an answer" with scenarios, test_tabs {
  play(() => {
    officer = with_northern_nomination()
    require_support(officer, 3, 1)
    tab = linked("sam").open_tab("/calls/2")
    for name in ["Bob", "Cy", "Di"] {
      tab.click("Next call")
      expect on_call(tab) == name
      tab.click("Start the call")
      tab.click("Confirmed backing Wes")
    }

    tab.click("Done")
    expect tab.address() == "/calls" and wes(officer).standing == :ready
  })
}

// The call list of `with_nomination`, before anyone is rung.
const listed: List<(Text, Text)> = [
  ("E1", "Eve"), ("N2", "Ned"), ("N1", "Nia"), ("N3", "Noor"), ("S1", "Sam"),
]

fn name_below(position: Int) -> Text { listed[(position + 1) % listed.size].1 }

test "Next call gets round to everyone before anyone twice, whichever calls are started"
    with scenarios, test_tabs {
  set_time_limit(3m)
  play(() => {
    (officer, first) = (with_nomination(), each(0, 2, 4))
    if each(none, some("N2"), some("N1")) is some(left_open) {
      officer.send(Server.phoning.start(left_open))
    }

    tab = officer.open_tab("/calls/{listed[first].0}")
    are_started = each([false, false], [true, true], [false, true])
    for turn in 0..listed.size {
      if are_started[turn % 2] and tab.is_visible("Start the call") { tab.click("Start the call") }
      tab.click("Next call")
      expect on_call(tab) == name_below(first + turn)
    }
  })
}

// Some of these reorder the list, and others take the member off it.
table Doing  | presses: [Str] {
  ending     | ["Start the call", "End the call", "Next call"]
  confirming | ["Confirmed backing Wes", "Next call"]
  denying    | ["Start the call", "Denied backing Wes", "Next call"]
  undoing    | ["Start the call", "Confirmed backing Wes", "Undo", "Next call"]
  giving_up  | ["Start the call", "No answer"]
}

test "whatever is done on a call, the next is the one that was below it" with scenarios, test_tabs {
  set_time_limit(3m)
  play(() => {
    (officer, position) = (with_nomination(), each(0..5))
    require_tries(officer, 1, 1)
    tab = officer.open_tab("/calls/{listed[position].0}")
    expect tab.texts(css(".queue strong")) == listed.map(it => it.1)
    for button in each(Doing.all).presses { tab.click(button) }
    expect on_call(tab) == name_below(position)
  })
}

test "Next call offers someone who has taken their place on the list since this call was opened"
    with scenarios, test_tabs {
  play(() => {
    (officer, sam) = (with_northern_nomination(), linked("sam"))
    _ = officer.send(Server.phoning.miss("4", ""))
    officer.send(Server.phoning.start("3"))
    tab = sam.open_tab("/calls/2")
    tab.click("Start the call")
    expect tab.texts(css(".queue strong")) == ["Ada", "Di", "Cy", "Bob"]
    expected = each("Bob", "Cy", "Dan")
    match expected {
      "Bob" => officer.send(Server.phoning.finish("3"))
      "Cy" => {
        wait(61m)
        officer.send(Server.phoning.start("3"))
      }
      else => {
        edit_member(officer, "6", it => { it.name = "Dan" })
        _ = officer.send(Server.names.add("1", ["6"]))
      }
    }

    wait(5s)
    tab.click("Next call")
    expect on_call(tab) == expected
  })
}

test "a phone shows the list, and then just the open call" with scenarios, test_tabs {
  browser_only()
  play(() => {
    tab = with_nomination().open_tab("/calls")
    tab.resize(390, 800)
    tab.click(css(".queue strong", text: "Nia"))
    expect tab.is_visible("Start the call") and not tab.is_visible("Could matter (5)")
    tab.click("← All calls")
    expect tab.is_visible("Could matter (5)")
  })
}

test "a call says what hangs on each of its questions, and can be searched for"
    with scenarios, test_tabs {
  play(() => {
    officer = with_nomination()
    _ = officer.send(Server.names.nominate("W2", ["N1", "S2", "E2"]))
    _ = officer.send(Server.names.nominate("E2", ["N1"]))
    answer(officer, :confirmed, ["S1"])
    tab = officer.open_tab("/calls/N1")
    expect tab.texts(css(".questions .ask"))
      == ["Did you back Eli?", "Did you back Wes?", "Did you back Wyn?"]
    expect tab.texts(css(".questions :is(small, .badge)")) == [
      "On hold: they need more names, whatever the answer.",
      "0 of 3 tries",
      "Adds a branch",
      "0 of 3 tries",
      "A no leaves it short",
      "0 of 3 tries",
    ]

    tab.type("Find a supporter", each("nia", "n1"))
    expect tab.texts(css(".queue small")) == ["North · for Wes, Wyn"]
    expect tab.texts(css(".queue .badge")) == ["A no leaves it short"]
  })
}

// ## Leaving

const warning = "Your last change may not have been saved before you left. Please check."

test "a reload brings no question or warning once a change is saved" with scenarios, test_tabs {
  play(() => {
    officer = with_northern_nomination()
    (tab, is_missed) = (linked("sam").open_tab("/calls/4"), each(true, false))
    tab.click(if is_missed { "No answer" } else { "Confirmed backing Wes" })
    wait(3s)
    expect tab.is_visible("Undo")
    tab.reload()
    expect tab.browser_messages() == [] and not tab.is_visible(warning)
    expect officer.send(Server.call_list.card("4")).misses.size == Int(is_missed)
    expect wes(officer).tally.confirmed.heads == Int(not is_missed)
  })
}

test "signing out doesn't wait for Undo to go" with scenarios, test_tabs {
  play(() => {
    _ = with_northern_nomination()
    tab = linked("sam").open_tab("/calls/4")
    tab.click(each("No answer", "Confirmed backing Wes"))
    wait(3s)
    tab.click("Sign out")
    wait(1s)
    expect tab.is_visible("Sign in")
  })
}

test "a change that's still on its way keeps its question and its warning"
    with scenarios, test_tabs {
  play(() => {
    _ = with_northern_nomination()
    tab = linked("sam").open_tab("/calls/4")
    (button, saving, undoing) = each(
      ("Confirmed backing Wes", "answers/record", "answers/take_back"),
      ("No answer", "phoning/miss", "phoning/remove_miss"),
    )

    is_undone = each(false, true)
    tab.set_network(:lost_request(100), only: "/_calls/{if is_undone { undoing } else { saving }}")
    tab.click(button)
    if is_undone { tab.click("Undo") }
    wait(3s)
    tab.reload()
    expect tab.browser_messages() == ["Leave site?"] and tab.is_visible(warning)
  })
}

// Each way in which a call's screen saves something. Cy has a missed call to begin with.
table Saving      | presses: [Str] {
  starting        | ["Start the call"]
  ending          | ["Start the call", "End the call"]
  moving_on       | ["Start the call", "Next call"]
  confirming      | ["Start the call", "Confirmed backing Wes"]
  denying         | ["Denied backing Wes", "Next call"]
  taking_back     | ["Denied backing Wes", "Undo"]
  missing         | ["No answer"]
  missing_started | ["Start the call", "No answer"]
  missing_twice   | ["No answer", "No answer", "Start the call"]
  undoing_miss    | ["No answer", "Undo"]
  removing_miss   | ["Remove the missed call on Mar 1, 2027, 9:00 AM", "Remove"]
}

test "whatever was saved on a call, leaving brings no question or warning"
    with scenarios, test_tabs {
  set_time_limit(3m)
  play(() => {
    officer = with_northern_nomination()
    _ = officer.send(Server.phoning.miss("4", ""))
    (tab, presses) = (officer.open_tab("/calls/4"), each(Saving.all).presses)
    for button in presses[..presses.size - 1] { tab.click(button) }

    // The save is answered at once, but the list that follows it may be slow.
    if each(false, true) {
      tab.set_network(:late_reply(2s), only: "/_calls/call_list/all")
    }

    tab.click(presses[presses.size - 1])
    wait(each(1s, 3s, 9s))
    tab.reload()
    expect tab.browser_messages() == [] and not tab.is_visible(warning)
    wait(2s)
  })
}
