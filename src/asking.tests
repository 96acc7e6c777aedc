import test_tabs { css }
import server/scenarios { TestClient }
import ./answers { answer }
import ./links { linked }
import ./main { play }
import ./names { close_names }
import ./nominations { wes }
import ./samples { with_nomination }

fn ask(caller: TestClient) { caller.send(Server.asking.note(Seen.of(wes(caller)))) }

test "a candidate has to be asked again if they fall further short, or their new names fail"
    with scenarios {
  play(() => {
    officer = with_nomination()
    answer(officer, :denied, ["S1", "E1"])
    ask(officer)
    expect wes(officer).asked is not none
    if each(true, false) {
      answer(officer, :denied, ["N1"])
    } else {
      _ = officer.send(Server.names.add("W1", ["S2"]))
      answer(officer, :denied, ["S2"])
    }

    expect wes(officer).standing == :needs_names and wes(officer).asked is none
  })
}

test "nobody asks a candidate who isn't short, or whose nomination names them" with scenarios {
  play(() => {
    officer = with_nomination()
    expect ask(officer) fails e and e.message == "There's no need to ask Wes for more names."
    answer(officer, :denied, ["S1", "E1"])
    expect ask(linked("nia", "N1")) fails e and e.kind is :forbidden
  })
}

test "a scrutineer is led to the candidate who must be asked, and is told what to say"
    with scenarios, test_tabs {
  play(() => {
    officer = with_nomination()
    answer(officer, :denied, ["S1", "E1", "N1", "N2"])
    close_names(officer, after: 24h)
    tab = linked("ann").open_tab("/calls")
    tab.click("Ask Wes for more names")
    expect tab.is_visible("555 0107") and tab.is_visible("Not asked yet")
    expect tab.is_visible("On hold until more names come")
    tab.click("Copy this")
    expect tab.copied()
      == "The nomination can't qualify with the names given so far. It needs at least 2 more names, covering 1 new branch. A new branch means South, East, or West. Names must reach the returning officer before Mar 2, 2027, 9:00:00 AM UTC."

    tab.click("I've asked them")
    expect tab.texts(css(".history p"))[0]
      == "Asked the candidate for 2 more names, covering 1 new branch."
    tab.click("Nominations")
    expect tab.has_text(css(".asked"), "Asked by ann")
    tab.click("Calls")
    expect not tab.is_visible("Ask Wes for more names")
  })
}

test "a candidate reads what they need on their own screen" with scenarios, test_tabs {
  play(() => {
    answer(with_nomination(), :denied, ["S1", "E1"])
    tab = linked("wes", "W1", :candidate).open_tab("/nominations/W1")
    expect tab.has_text(css(".request"), "It needs at least 1 more name, from a new branch.")
    expect tab.count(css("main button:not(th button)")) == 0
  })
}
