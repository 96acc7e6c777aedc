// A scrutineer at the call screen.
import test_tabs { browser_only, css }
import server/scenarios { wait }
import ./answers { answer }
import ./call_list
import ./decisions
import ./links { linked }
import ./main { play }
import ./names
import ./nominations { seen_by, wes }
import ./phoning { misses_of }
import ./samples { import_zeds, with_nomination, with_northern_nomination }

test "a scrutineer works down the list until there's nobody left to ring"
    with scenarios, test_tabs {
  play(() => {
    _ = with_nomination()
    tab = linked("ann").open_tab("/calls")
    tab.click("Begin with Eve")
    expect not tab.is_visible("555 0105")
    tab.click("Start the call")
    expect tab.attribute("555 0105", "href") == "tel:5550105"
    tab.click("Confirmed backing Wes")
    tab.click("Next call")

    expect tab.address() == "/calls/N2"
    tab.type("Note", "Try after six")
    tab.click("No answer")
    expect tab.texts(css(".queue small"))
      == ["North · for Wes", "North · for Wes", "South · for Wes", "North · for Wes · tried 1 time"]
    tab.click("Denied backing Wes")
    tab.click("Next call")
    tab.click("Confirmed backing Wes")
    expect tab.texts(css(".queue strong")) == ["Sam", "Ned"]
    expect tab.texts(css(".queue .badge")) == ["A yes qualifies it", "A yes qualifies it"]

    tab.click("Next call")
    tab.click("Confirmed backing Wes")
    expect tab.texts(css("[role=tab]"))
      == ["Could matter (0)", "On hold (0)", "Not reached (0)", "Not needed (1)"]
    tab.click("Not needed (1)")
    tab.click(css(".queue a"))
    expect tab.has_text(css(".misses"), "Try after six")
  })
}

test "Undo takes back a slip, even from the next call" with scenarios, test_tabs {
  play(() => {
    officer = with_nomination()
    tab = officer.open_tab("/calls/N1")
    tab.click("Denied backing Wes")
    tab.click("Next call")
    expect wes(officer).tally.denied() == 1
    tab.click("Undo")
    expect wes(officer).tally.denied() == 0 and tab.is_visible("Could matter (5)")
  })
}

test "Undo is offered for ten seconds, even on another screen" with scenarios, test_tabs {
  play(() => {
    officer = with_nomination()
    tab = officer.open_tab("/calls/N1")
    tab.click(each("Denied backing Wes", "No answer"))
    tab.click("Nominations")
    wait(9s)
    expect tab.count("Undo") == 1
    if each(true, false) { tab.click("Undo") } else { wait(2s) }
    tab.click("Calls")
    expect tab.count("Undo") == 0
  })
}

test "each scrutineer sees whom the other is ringing" with scenarios, test_tabs {
  play(() => {
    (first, second) = (with_nomination().open_tab("/calls/E1"), linked("ann").open_tab("/calls/E1"))
    second.click("Start the call")
    wait(5s)
    expect first.is_visible("ann is calling them right now.")
      and not first.is_visible("Start the call")
    expect first.texts(css(".queue .badge")).last() == "ann is calling"
  })
}

test "a screen that's out of date can't overwrite an answer, and says why"
    with scenarios, test_tabs {
  play(() => {
    (officer, tab) = (with_nomination(), linked("ann").open_tab("/calls/N1"))
    tab.set_network(:late_request(3s), only: "/_calls/answers/record")
    tab.click("Confirmed backing Wes")
    answer(officer, :denied, ["N1"])
    wait(5s)
    expect tab.has_text(css("body"), "Returning officer has already recorded that Nia denied it.")
    expect tab.texts(css(".answer .status")) == ["Denied"]
  })
}

test "an answer whose reply is lost is recorded once" with scenarios, test_tabs {
  play(() => {
    officer = with_nomination()
    tab = officer.open_tab("/calls/N1")
    tab.set_network(:lost_reply(1), only: "/_calls/answers/record")
    tab.click("Confirmed backing Wes")
    wait(5s)
    expect tab.is_visible("Nia confirmed backing Wes.") and wes(officer).tally.confirmed.heads == 1
  })
}

test "a scrutineer is told whose calls they can't make" with scenarios, test_tabs {
  play(() => {
    _ = with_nomination()
    tab = linked("sam", "S1").open_tab("/calls")
    expect tab.is_visible("Someone else has to make the calls for Wes.")
      and tab.count(css(".queue li")) == 0
  })
}

test "a candidate who rings their own supporter for a rival is told that notes are hidden"
    with scenarios, test_tabs {
  play(() => {
    officer = with_nomination()
    _ = officer.send(Server.names.nominate("W2", ["S1"]))
    _ = officer.send(Server.phoning.miss("S1", "Abroad"))
    tab = linked("wes", "W1").open_tab("/calls/S1")
    expect tab.has_text(css(".misses"), "Any note is hidden")
      and not tab.screen().contains("Abroad")
  })
}

test "a phone shows the list, and then just the open call" with scenarios, test_tabs {
  browser_only()
  play(() => {
    tab = with_nomination().open_tab("/calls")
    tab.resize(390, 800)
    tab.click(css(".queue strong", text: "Nia"))
    expect tab.is_visible("Start the call") and not tab.is_visible("Could matter (5)")
    tab.click("← All calls")
    expect tab.is_visible("Could matter (5)")
  })
}

test "a call says what hangs on each of its questions, and can be searched for"
    with scenarios, test_tabs {
  play(() => {
    officer = with_nomination()
    _ = officer.send(Server.names.nominate("W2", ["N1", "S2", "E2"]))
    _ = officer.send(Server.names.nominate("E2", ["N1"]))
    answer(officer, :confirmed, ["S1"])
    tab = officer.open_tab("/calls/N1")
    expect tab.texts(css(".questions .ask"))
      == ["Did you back Eli?", "Did you back Wes?", "Did you back Wyn?"]
    expect tab.texts(css(".questions :is(small, .badge)")) == [
      "On hold: they need more names, whatever the answer.",
      "0 of 3 tries",
      "Adds a branch",
      "0 of 3 tries",
      "A no leaves it short",
      "0 of 3 tries",
    ]

    tab.type("Find a supporter", each("nia", "n1"))
    expect tab.texts(css(".queue small")) == ["North · for Wes, Wyn"]
    expect tab.texts(css(".queue .badge")) == ["A no leaves it short"]
  })
}

test "a member who has no phone number can be missed" with scenarios, test_tabs {
  play(() => {
    tab = with_northern_nomination().open_tab("/calls/3")
    tab.click("Start the call")
    expect tab.is_visible("The register has no number for them. The returning officer can add one.")
    tab.click("No answer")
    expect tab.address() == "/calls/4"
    tab.visit("/calls/3")
    expect tab.texts(css(".tries"))[0].starts_with("1 of 3 tries")
  })
}

test "a note of over 300 characters saves nothing, and stays to be shortened"
    with scenarios, test_tabs {
  play(() => {
    officer = with_northern_nomination()
    (tab, longest) = (officer.open_tab("/calls/2"), "x".repeat(300))
    tab.type("Note", "{longest}x")
    tab.click("No answer")
    expect tab.is_visible("Keep the note to 300 characters.") and not tab.is_visible("Undo")
    expect tab.address() == "/calls/2" and tab.value("Note") == "{longest}x"
    expect misses_of(officer, "2").is_empty()

    tab.type("Note", longest)
    tab.click("No answer")
    expect misses_of(officer, "2").map(it => it.note) == [some(longest)]
  })
}

test "a call shows a nomination that's decided, but makes no try on it" with scenarios, test_tabs {
  play(() => {
    officer = with_northern_nomination()
    _ = officer.send(Server.names.nominate("6", ["2", "3"]))
    officer.send(Server.decisions.withdraw(seen_by(officer, "6"), "Ill"))
    tab = officer.open_tab("/calls/2")
    expect tab.texts(css(".questions .ask")) == ["Did you back Val?", "Did you back Wes?"]
    expect tab.texts(css(".questions li:first-child :is(.answer, button)")) == ["Already decided"]
    expect tab.texts(css(".questions li:last-child :is(.answer, button)"))
      == ["Confirmed", "Denied"]

    tab.click("No answer")
    for (candidate, counted) in [("1", 1), ("6", 0)] {
      named = officer.send(Server.nominations.detail(candidate)).supporters
      expect named.first_where(it => it.name == "Ada")?.tried?.counted == counted
    }
  })
}

test "a long call list is shown a hundred at a time, and Next call goes on past those"
    with scenarios, test_tabs {
  set_time_limit(3m)
  play(() => {
    officer = with_northern_nomination()
    _ = officer.send(Server.names.add("1", import_zeds(officer)))
    tab = officer.open_tab("/calls/296")
    expect tab.is_visible("Could matter (101)") and tab.count(css(".queue li")) == 100
    tab.click("Next call")
    expect tab.address() == "/calls/297" and not tab.texts(css(".queue strong")).has("Zed 297")
    tab.click("Next call")
    expect tab.address() == "/calls/2"

    tab.click("Show more")
    expect tab.count(css(".queue li")) == 101 and not tab.is_visible("Show more")
    tab.type("Find a supporter", "Val")
    expect tab.is_visible("Nobody here matches.")
  })
}

// ## Leaving

const warning = "Your last change may not have been saved before you left. Please check."

test "a reload brings no question or warning once a change is saved" with scenarios, test_tabs {
  play(() => {
    officer = with_northern_nomination()
    (tab, is_missed) = (linked("sam").open_tab("/calls/4"), each(true, false))
    tab.click(if is_missed { "No answer" } else { "Confirmed backing Wes" })
    wait(3s)
    expect tab.is_visible("Undo")
    tab.reload()
    expect tab.browser_messages() == [] and not tab.is_visible(warning)
    expect officer.send(Server.call_list.card("4")).misses.size == Int(is_missed)
    expect wes(officer).tally.confirmed.heads == Int(not is_missed)
  })
}

test "signing out doesn't wait for Undo to go" with scenarios, test_tabs {
  play(() => {
    _ = with_northern_nomination()
    tab = linked("sam").open_tab("/calls/4")
    tab.click(each("No answer", "Confirmed backing Wes"))
    wait(3s)
    tab.click("Sign out")
    wait(1s)
    expect tab.is_visible("Sign in")
  })
}

test "a change that's still on its way keeps its question and its warning"
    with scenarios, test_tabs {
  play(() => {
    _ = with_northern_nomination()
    tab = linked("sam").open_tab("/calls/4")
    (button, saving, undoing) = each(
      ("Confirmed backing Wes", "answers/record", "answers/take_back"),
      ("No answer", "phoning/miss", "phoning/remove_miss"),
    )

    is_undone = each(false, true)
    tab.set_network(:lost_request(100), only: "/_calls/{if is_undone { undoing } else { saving }}")
    tab.click(button)
    if is_undone { tab.click("Undo") }
    wait(3s)
    tab.reload()
    expect tab.browser_messages() == ["Leave site?"] and tab.is_visible(warning)
  })
}

// Each way in which a call's screen saves something. Cy has a missed call to begin with.
table Saving      | presses: [Str] {
  starting        | ["Start the call"]
  ending          | ["Start the call", "End the call"]
  moving_on       | ["Start the call", "Next call"]
  confirming      | ["Start the call", "Confirmed backing Wes"]
  denying         | ["Denied backing Wes", "Next call"]
  taking_back     | ["Denied backing Wes", "Undo"]
  missing         | ["No answer"]
  missing_started | ["Start the call", "No answer"]
  missing_twice   | ["No answer", "No answer", "Start the call"]
  undoing_miss    | ["No answer", "Undo"]
  removing_miss   | ["Remove the missed call on Mar 1, 2027, 9:00 AM", "Remove"]
}

test "whatever was saved on a call, leaving brings no question or warning"
    with scenarios, test_tabs {
  set_time_limit(3m)
  play(() => {
    officer = with_northern_nomination()
    _ = officer.send(Server.phoning.miss("4", ""))
    (tab, presses) = (officer.open_tab("/calls/4"), each(Saving.all).presses)
    for button in presses[..presses.size - 1] { tab.click(button) }

    // The save is answered at once, but the list that follows it may be slow.
    if each(false, true) {
      tab.set_network(:late_reply(2s), only: "/_calls/call_list/all")
    }

    tab.click(presses[presses.size - 1])
    wait(each(1s, 3s, 9s))
    tab.reload()
    expect tab.browser_messages() == [] and not tab.is_visible(warning)
    wait(2s)
  })
}
