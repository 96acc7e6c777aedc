import calls { Seen }
import test_tabs { BrowserTab, css }
import server/scenarios { TestClient, wait }
import ./answers { answer }
import ./links { linked }
import ./main { play }
import ./names { close_names }
import ./samples { with_nomination, with_northern_nomination }

// Wes's nomination, as this person sees it.
pub fn wes(client: TestClient) -> Summary {
  everyone = client.send(Server.nominations.overview()).nominations
  copy (everyone.first_where(it => it.name == "Wes") else panic("Wes isn't listed"))
}

pub fn seen_by(client: TestClient, candidate: Str) -> Seen<Summary> {
  Seen.of(client.send(Server.nominations.detail(candidate)).summary)
}

// The confirmed, possible and missing cells of the meter in that position.
fn cells(tab: BrowserTab, position: Int) -> List<Int> {
  ["confirmed", "possible", "missing"].map(
    kind => tab.count(css(".meter:nth-child({position}) .{kind}"))
  )
}

test "the overview follows a nomination from the first call until it has enough"
    with scenarios, test_tabs {
  play(() => {
    officer = with_nomination()
    tab = linked("ann").open_tab("/")
    expect tab.is_visible("Each candidate needs 3 supporters from 2 branches.")
    expect tab.is_visible("Needs 3 more confirmations, covering 2 new branches.")

    answer(officer, :confirmed, ["N1", "N2", "N3"])
    wait(5s)
    expect tab.texts(css(".meter b")) == ["3 of 3", "1 of 2"]
    expect cells(tab, 1) == [3, 0, 0] and cells(tab, 2) == [1, 1, 0]
    expect tab.is_visible("Needs 1 more confirmation, from a new branch.")

    answer(officer, :confirmed, ["E1"])
    wait(5s)
    expect tab.texts(css(".meter b")) == ["3 of 3 +1", "2 of 2"]
    expect tab.texts(css(".outlook .badge")) == ["Ready to declare"]
  })
}

test "a candidate who is short needs names until they close, and then can't qualify"
    with scenarios, test_tabs {
  play(() => {
    officer = with_nomination()
    answer(officer, :confirmed, ["N1"])
    answer(officer, :denied, ["N2", "N3", "S1", "E1"])
    close_names(officer, after: 2m)
    tab = officer.open_tab("/")
    expect tab.is_visible("Must give at least 2 more names, covering 1 new branch.")
    expect cells(tab, 1) == [1, 0, 2] and cells(tab, 2) == [1, 0, 1]

    wait(3m)
    expect tab.texts(css(".stats dt"))[1] == "Can't qualify"
      and tab.texts(css(".stats dd")) == ["0", "1", "0", "0"]
    expect tab.texts(css(".outlook .badge")) == ["Can't qualify"]
    expect not tab.is_visible("Enter a nomination")
  })
}

test "nominations are counted, and listed with those that need attention first"
    with scenarios, test_tabs {
  play(() => {
    officer = with_nomination()
    _ = officer.send(Server.names.nominate("E2", ["N1", "S1", "S2"]))
    _ = officer.send(Server.names.nominate("S2", ["N1"]))
    _ = officer.send(Server.names.nominate("N2", ["N1", "N3"]))
    answer(officer, :confirmed, ["N1", "S1", "E1"])
    tab = officer.open_tab("/")
    expect tab.texts(css(".nomination h2")) == ["Wes", "Ned", "Sue", "Eli"]
    expect tab.texts(css(".stats dt"))
      == ["Ready to declare", "Needs more names", "Being checked", "Declared valid"]
    expect tab.texts(css(".stats dd")) == ["1", "2", "1", "0"]
  })
}

test "a candidate sees their own nomination, and not one that they only back"
    with scenarios, test_tabs {
  play(() => {
    _ = with_nomination().send(Server.names.nominate("W2", ["W1"]))
    expect linked("wes", "W1", :candidate).open_tab("/").texts(css(".nomination h2")) == ["Wes"]
    expect linked("nia", "N1", :candidate)
      .open_tab("/")
      .has_text(css(".empty"), "Your nomination will be here")
  })
}

// ## One nomination

fn column(tab: BrowserTab, position: Int) -> List<Text> {
  tab.texts(css("tbody td:nth-child({position})"))
}

test "a nomination's screen shows each answer, and what hangs on each call"
    with scenarios, test_tabs {
  play(() => {
    officer = with_nomination()
    answer(officer, :confirmed, ["N1", "N2"])
    answer(officer, :denied, ["S1"])
    tab = linked("ann").open_tab("/")
    tab.click("Wes")
    expect tab.is_visible("5 named: 2 confirmed, 1 denied, 0 not reached, 2 yet to answer")
    expect tab.texts(css(".branches li"))
      == ["North is confirmed", "South has nobody", "East could still confirm", "West has nobody"]
    expect column(tab, 1) == ["Eve", "Ned", "Nia", "Noor", "Sam"]
    expect column(tab, 4) == ["Yet to answer", "Confirmed", "Confirmed", "Yet to answer", "Denied"]
    expect column(tab, 5)[0] == "Decides it either way 0 of 3 tries"
    expect column(tab, 5)[3] == "No need to call 0 of 3 tries"
    expect column(tab, 5)[4].starts_with("Recorded by Returning officer")
    expect not tab.is_visible("Add names") and not tab.is_visible("Strike Eve")
  })
}

test "someone who is named sees the totals, and is sent nobody's answer" with scenarios, test_tabs {
  play(() => {
    answer(with_nomination(), :denied, ["N1"])
    named = if each(true, false) {
      linked("sam", "S1", :officer)
    } else {
      linked("wes", "W1", :candidate)
    }

    seen = named.send(Server.nominations.detail("W1"))
    expect seen.history.is_empty()
      and seen.supporters.all(it => it.answer is none and it.recorded is none and it.stake is none)
    tab = named.open_tab("/nominations/W1")
    expect tab.is_visible("5 named: 0 confirmed, 1 denied, 0 not reached, 4 yet to answer")
    expect tab.count(css("tbody tr")) == 5 and tab.count(css("tbody button, tbody a, .status")) == 0
  })
}

test "the officer adds, strikes and takes back, and the history has it all"
    with scenarios, test_tabs {
  play(() => {
    officer = with_nomination()
    answer(officer, :denied, ["N1"])
    tab = officer.open_tab("/nominations/W1")
    tab.click("Add names")
    tab.paste("Supporters", "S2, N1,")
    tab.click("Add them")
    expect tab.is_visible("Added 1 new name.")
    tab.click("Strike Ned")
    tab.click("Strike")
    tab.click("Take back Nia's answer")
    tab.type("Reason", "Misheard")
    tab.click("Take it back")
    expect tab.is_visible("5 named: 0 confirmed, 0 denied, 0 not reached, 5 yet to answer")
    expect tab.texts(css(".history p")) == [
      "Took back the answer of Nia (N1, North): Misheard",
      "Struck Ned (N2, North).",
      "Added Sue (S2, South).",
      "Nia (N1, North) denied backing the nomination.",
      "Added Nia (N1, North), Ned (N2, North), Noor (N3, North), Sam (S1, South), Eve (E1, East).",
      "Entered the nomination.",
    ]
  })
}

test "a dialog that asks for a reason refuses a blank or long one, and forgets it on Cancel"
    with scenarios, test_tabs {
  play(() => {
    officer = with_northern_nomination()
    answer(officer, :confirmed, ["2"], candidate: "1")
    (tab, was) = (officer.open_tab("/nominations/1"), officer.send(Server.nominations.detail("1")))
    (opener, has_hint) = each(("Take back Ada's answer", false), ("Mark as withdrawn", true))
    tab.click(opener)
    expect tab.is_visible("This goes in the nomination's history.") == has_hint
    tab.type("Reason", each(" ", "x".repeat(301)))
    tab.click(css("dialog .primary"))
    expect tab.has_text(css("dialog"), "Give a reason, in up to 300 characters.")

    tab.click("Cancel")
    expect tab.count(css("dialog")) == 0 and officer.send(Server.nominations.detail("1")) == was
    tab.click(opener)
    expect tab.value("Reason") == ""
  })
}
