// Where "Next call" and "No answer" go.
import test_tabs { BrowserTab, css }
import server/scenarios { wait }
import ./answers { answer }
import ./call_list
import ./election { require_support, require_tries }
import ./links { linked }
import ./main { play }
import ./names
import ./nominations { wes }
import ./phoning
import ./register { edit_member }
import ./register_import { import_rows }
import ./samples { with_nomination, with_northern_nomination }

test "Next call goes on down the list, past anyone whom a colleague is ringing"
    with scenarios, test_tabs {
  play(() => {
    tab = with_nomination().open_tab("/calls/E1")
    linked("ann").send(Server.phoning.start("N1"))
    wait(5s)
    for member in ["N2", "N3", "S1", "E1"] {
      tab.click("Next call")
      expect tab.address() == "/calls/{member}"
    }
  })
}

test "No answer gets to everyone before it gets to anyone twice" with scenarios, test_tabs {
  play(() => {
    tab = with_northern_nomination().open_tab("/calls/3")
    for name in ["Cy", "Di", "Ada", "Bob"] {
      tab.click("No answer")
      expect tab.texts(css(".call h2")) == [name]
    }
  })
}

test "No answer goes on from where the member was, even if the list hears of the miss first"
    with scenarios, test_tabs {
  play(() => {
    tab = with_northern_nomination().open_tab("/calls/3")
    tab.set_network(each(:late_reply(1500ms), :lost_reply(1)), only: "/_calls/phoning/miss")
    tab.click("No answer")
    wait(10s)
    expect tab.texts(css(".call h2")) == ["Cy"]
  })
}

test "No answer passes over the calls that giving up on that member has put on hold"
    with scenarios, test_tabs {
  play(() => {
    officer = with_northern_nomination()
    require_tries(officer, 1, 1)
    answer(officer, :denied, ["2", "3"], candidate: "1")
    has_rival = each(false, true)
    if has_rival {
      _ = officer.send(Server.names.nominate("2", ["1", "3", "6"]))
    }

    tab = officer.open_tab("/calls/4")
    tab.click("No answer")
    expect tab.address() == if has_rival { "/calls/3" } else { "/calls" }
  })
}

test "Next call passes over someone who was missed, for an hour" with scenarios, test_tabs {
  play(() => {
    tab = with_northern_nomination().open_tab("/calls/5")
    tab.click("No answer")
    expect tab.texts(css(".call h2")) == ["Ada"]
    for name in ["Bob", "Cy", "Ada"] {
      tab.click("Next call")
      expect tab.texts(css(".call h2")) == [name]
    }

    tab.click(css(".queue strong", text: "Di"))
    expect tab.texts(css(".call h2")) == ["Di"]
    tab.click(css(".queue strong", text: "Cy"))
    wait(61m)
    tab.click("Next call")
    expect tab.texts(css(".call h2")) == ["Di"]
  })
}

fn on_call(tab: BrowserTab) -> Text { tab.texts(css(".call h2")).join("") }

test "Next call goes on down the list from a call that has been started" with scenarios, test_tabs {
  play(() => {
    _ = with_northern_nomination()
    tab = linked("sam").open_tab("/calls/2")
    for name in ["Bob", "Cy", "Di", "Ada"] {
      tab.click("Start the call")
      tab.click("Next call")
      expect on_call(tab) == name
    }
  })
}

test "No answer goes on down the list from a call that has been started" with scenarios, test_tabs {
  play(() => {
    _ = with_northern_nomination()
    tab = linked("sam").open_tab("/calls/4")
    tab.click("Start the call")
    tab.click("No answer")
    expect on_call(tab) == "Di"
    for name in ["Ada", "Bob", "Di"] {
      tab.click("Start the call")
      tab.click("Next call")
      expect on_call(tab) == name
    }
  })
}

test "Next call goes on down the list after an answer" with scenarios, test_tabs {
  play(() => {
    officer = with_northern_nomination()
    require_support(officer, 3, 1)
    tab = linked("sam").open_tab("/calls/2")
    for name in ["Bob", "Cy", "Di"] {
      tab.click("Next call")
      expect on_call(tab) == name
      tab.click("Start the call")
      tab.click("Confirmed backing Wes")
    }

    tab.click("Done")
    expect tab.address() == "/calls" and wes(officer).standing == :ready
  })
}

// The call list of `with_nomination`, before anyone is rung.
const listed: List<(Text, Text)> = [
  ("E1", "Eve"), ("N2", "Ned"), ("N1", "Nia"), ("N3", "Noor"), ("S1", "Sam"),
]

fn name_below(position: Int) -> Text { listed[(position + 1) % listed.size].1 }

test "Next call gets round to everyone before anyone twice, whichever calls are started"
    with scenarios, test_tabs {
  set_time_limit(3m)
  play(() => {
    (officer, first) = (with_nomination(), each(0, 2, 4))
    if each(none, some("N2"), some("N1")) is some(left_open) {
      officer.send(Server.phoning.start(left_open))
    }

    tab = officer.open_tab("/calls/{listed[first].0}")
    are_started = each([false, false], [true, true], [false, true])
    for turn in 0..listed.size {
      if are_started[turn % 2] and tab.is_visible("Start the call") { tab.click("Start the call") }
      tab.click("Next call")
      expect on_call(tab) == name_below(first + turn)
    }
  })
}

// Some of these reorder the list, and others take the member off it.
table Doing  | presses: [Str] {
  ending     | ["Start the call", "End the call", "Next call"]
  confirming | ["Confirmed backing Wes", "Next call"]
  denying    | ["Start the call", "Denied backing Wes", "Next call"]
  undoing    | ["Start the call", "Confirmed backing Wes", "Undo", "Next call"]
  giving_up  | ["Start the call", "No answer"]
}

test "whatever is done on a call, the next is the one that was below it" with scenarios, test_tabs {
  set_time_limit(3m)
  play(() => {
    (officer, position) = (with_nomination(), each(0..5))
    require_tries(officer, 1, 1)
    tab = officer.open_tab("/calls/{listed[position].0}")
    expect tab.texts(css(".queue strong")) == listed.map(it => it.1)
    for button in each(Doing.all).presses { tab.click(button) }
    expect on_call(tab) == name_below(position)
  })
}

test "Next call offers someone who has taken their place on the list since this call was opened"
    with scenarios, test_tabs {
  play(() => {
    (officer, sam) = (with_northern_nomination(), linked("sam"))
    _ = officer.send(Server.phoning.miss("4", ""))
    officer.send(Server.phoning.start("3"))
    tab = sam.open_tab("/calls/2")
    tab.click("Start the call")
    expect tab.texts(css(".queue strong")) == ["Ada", "Di", "Cy", "Bob"]
    expected = each("Bob", "Cy", "Dan")
    match expected {
      "Bob" => officer.send(Server.phoning.finish("3"))
      "Cy" => {
        wait(61m)
        officer.send(Server.phoning.start("3"))
      }
      else => {
        edit_member(officer, "6", it => { it.name = "Dan" })
        _ = officer.send(Server.names.add("1", ["6"]))
      }
    }

    wait(5s)
    tab.click("Next call")
    expect on_call(tab) == expected
  })
}

test "members of the same name go by their numbers, whichever was named first"
    with scenarios, test_tabs {
  play(() => {
    officer = with_northern_nomination()
    import_rows(officer, "8,Cy,North,\n7,Cy,North,")
    for number in ["8", "7"] { _ = officer.send(Server.names.add("1", [number])) }
    expect officer.send(Server.call_list.all()).map(it => it.member)
      == ["2", "3", "4", "7", "8", "5"]
    tab = officer.open_tab("/calls/3")
    for member in ["4", "7", "8", "5", "2", "3"] {
      tab.click("Next call")
      expect tab.address() == "/calls/{member}"
    }
  })
}
