import calls { Seen }
import test_tabs { BrowserTab, browser_only, css }
import server/scenarios { TestClient, wait }
import ./answers { answer }
import ./links { linked }
import ./main { play }
import ./names { close_names }
import ./people { invited }
import ./register_import { import_rows }
import ./samples { with_nomination, with_northern_register }

// Wes's nomination, as this person sees it.
pub fn wes(client: TestClient) -> Summary {
  everyone = client.send(Server.nominations.overview()).nominations
  copy (everyone.first_where(it => it.name == "Wes") else panic("Wes isn't listed"))
}

pub fn seen_by(client: TestClient, candidate: Str) -> Seen<Summary> {
  Seen.of(client.send(Server.nominations.detail(candidate)).summary)
}

// The confirmed, possible and missing cells of the meter in that position.
fn cells(tab: BrowserTab, position: Int) -> List<Int> {
  ["confirmed", "possible", "missing"].map(
    kind => tab.count(css(".meter:nth-child({position}) .{kind}"))
  )
}

test "the overview follows a nomination from the first call until it has enough"
    with scenarios, test_tabs {
  play(() => {
    officer = with_nomination()
    tab = linked("ann").open_tab("/")
    expect tab.is_visible("Each candidate needs 3 supporters from 2 branches.")
    expect tab.is_visible("Needs 3 more confirmations, covering 2 new branches.")

    answer(officer, :confirmed, ["N1", "N2", "N3"])
    wait(5s)
    expect tab.texts(css(".meter b")) == ["3 of 3", "1 of 2"]
    expect cells(tab, 1) == [3, 0, 0] and cells(tab, 2) == [1, 1, 0]
    expect tab.is_visible("Needs 1 more confirmation, from a new branch.")

    answer(officer, :confirmed, ["E1"])
    wait(5s)
    expect tab.texts(css(".meter b")) == ["3 of 3 +1", "2 of 2"]
    expect tab.texts(css(".outlook .badge")) == ["Ready to declare"]
  })
}

test "a candidate who is short needs names until they close, and then can't qualify"
    with scenarios, test_tabs {
  play(() => {
    officer = with_nomination()
    answer(officer, :confirmed, ["N1"])
    answer(officer, :denied, ["N2", "N3", "S1", "E1"])
    close_names(officer, after: 2m)
    tab = officer.open_tab("/")
    expect tab.is_visible("Must give at least 2 more names, covering 1 new branch.")
    expect cells(tab, 1) == [1, 0, 2] and cells(tab, 2) == [1, 0, 1]

    wait(3m)
    expect tab.texts(css(".stats dt"))[1] == "Can't qualify"
      and tab.texts(css(".stats dd")) == ["0", "1", "0", "0"]
    expect tab.texts(css(".outlook .badge")) == ["Can't qualify"]
    expect not tab.is_visible("Enter a nomination")
  })
}

test "nominations are counted, and listed with those that need attention first"
    with scenarios, test_tabs {
  play(() => {
    officer = with_nomination()
    _ = officer.send(Server.names.nominate("E2", ["N1", "S1", "S2"]))
    _ = officer.send(Server.names.nominate("S2", ["N1"]))
    _ = officer.send(Server.names.nominate("N2", ["N1", "N3"]))
    answer(officer, :confirmed, ["N1", "S1", "E1"])
    tab = officer.open_tab("/")
    expect tab.texts(css(".nomination h2")) == ["Wes", "Ned", "Sue", "Eli"]
    expect tab.texts(css(".stats dt"))
      == ["Ready to declare", "Needs more names", "Being checked", "Declared valid"]
    expect tab.texts(css(".stats dd")) == ["1", "2", "1", "0"]
  })
}

test "a candidate sees their own nomination, and not one that they only back"
    with scenarios, test_tabs {
  play(() => {
    _ = with_nomination().send(Server.names.nominate("W2", ["W1"]))
    expect linked("wes", "W1", :candidate).open_tab("/").texts(css(".nomination h2")) == ["Wes"]
    expect linked("nia", "N1", :candidate)
      .open_tab("/")
      .has_text(css(".empty"), "Your nomination will be here")
  })
}

test "the officer enters a nomination by picking names and pasting numbers"
    with scenarios, test_tabs {
  play(() => {
    tab = with_nomination().open_tab("/")
    tab.click("Enter a nomination")
    tab.type("Candidate", "wyn")
    tab.click("Wyn (W2, West)")
    tab.type("Supporters", "eli")
    tab.click("Eli (E2, East)")
    tab.paste("Supporters", "e1\ne2\n")
    tab.click("Enter it")
    expect tab.is_visible("Must give at least 1 more name, from a new branch.")
  })
}

test "names are saved at the first press, while suggestions are still on their way"
    with scenarios, test_tabs {
  play(() => {
    tab = with_nomination().open_tab("/nominations/W1")
    tab.set_network(:late_request(3s), only: "/_calls/register/suggest")
    tab.click("Add names")
    tab.paste("Supporters", "S2, E2,")
    tab.click("Add them")
    wait(5s)
    expect tab.has_text(css(".counts"), "7 named")

    tab.set_network(:ok)
    tab.click("Nominations")
    tab.click("Enter a nomination")
    tab.type("Candidate", "wyn")
    tab.click("Wyn (W2, West)")
    tab.set_network(:late_request(3s), only: "/_calls/register/suggest")
    tab.type("Supporters", "S2")
    tab.press("enter")
    tab.click("Enter it")
    wait(5s)
    expect tab.has_text(css(".counts"), "1 named")
  })
}

// ## Picking members

fn named_by(officer: TestClient, candidate: Str) -> List<Text> {
  officer.send(Server.nominations.detail(candidate)).supporters.map(it => it.name)
}

fn paste_and_save(tab: BrowserTab, numbers: Str, button: Str) {
  tab.click("Supporters")
  tab.paste("Supporters", numbers)
  wait(1s)
  for _ in 0..2 {
    if tab.is_visible(button) { tab.press("enter") }
  }

  if tab.is_visible(button) { tab.click(button) }
}

test "Enter after pasting numbers names just those members" with scenarios, test_tabs {
  play(() => {
    officer = with_northern_register()
    tab = officer.open_tab("/")
    tab.click("Enter a nomination")
    tab.type("Candidate", "val")
    tab.click("Val (6, North)")
    paste_and_save(tab, "2, 3, 4", "Enter it")
    expect named_by(officer, "6") == ["Ada", "Bob", "Cy"]
    tab.click("Add names")
    paste_and_save(tab, each("5\n130", "5\r\n130\r\n"), "Add them")
    expect named_by(officer, "6") == ["Ada", "Bob", "Cy", "Di", "Hal"]
  })
}

test "Enter after a number that nobody has doesn't pick one that's like it"
    with scenarios, test_tabs {
  play(() => {
    (tab, picker) = (with_northern_register().open_tab("/"), each(Picker.candidate, :supporters))
    tab.click(picker.opener)
    if each(false, true) { tab.set_network(:late_reply(2s), only: `"13"`) }
    tab.type(picker.field, "13")
    tab.press("enter")
    wait(5s)
    expect names_picked(tab, picker) == []
    for (typed, name) in [("130", "Hal"), ("ada", "Ada")] {
      tab.type(picker.field, typed)
      tab.press("enter")
      expect names_picked(tab, picker).has(name)
    }
  })
}

// Each field that picks members.
table Picker | address: Str     | opener: Str          | field: Str   | button: Str {
  candidate  | "/"              | "Enter a nomination" | "Candidate"  | "Enter it"
  supporters | "/"              | "Enter a nomination" | "Supporters" | "Enter it"
  more_names | "/nominations/6" | "Add names"          | "Supporters" | "Add them"
  account    | "/people"        | "Say who new is"     | "Member"     | "Link"
}

// Its register also has numbers that are parts of one another, and of a name.
fn open_picker(picker: Picker) -> BrowserTab {
  officer = with_northern_register()
  rows = ["23,Ida", "N10,Jo", "N11,Kit", "XYZ,Lou", "DI-1,Dinah", "99,Louis 77"]
  import_rows(officer, rows.map(it => Text("{it},North,")).join("\n"))
  _ = officer.send(Server.names.nominate("6", ["99"]))
  _ = invited("new", :scrutineer)
  tab = officer.open_tab(picker.address)
  tab.click(picker.opener)
  tab
}

// The names of the members who were picked from the list.
fn names_picked(tab: BrowserTab, picker: Picker) -> List<Text> {
  labels = if picker.field == "Supporters" {
    tab.texts(css(".chip"))
  } else {
    [tab.value(picker.field)]
  }

  labels.filter(it => it.contains(", North)")).map(it => Text(it.cut_text(" (").0))
}

fn start_afresh(tab: BrowserTab, picker: Picker) {
  tab.reload()
  tab.click(picker.opener)
}

test "in each picker, Enter picks the member whose number or name was typed, or else nobody"
    with scenarios, test_tabs {
  set_time_limit(3m)
  meanings: List<(Text, List<Text>)> = [
    ("2", ["Ada"]), (" 002", ["Ada"]), ("n10", ["Jo"]), ("xyz", ["Lou"]),
    ("ada", ["Ada"]), ("ki", ["Kit"]), ("louis 77", ["Louis 77"]), ("bob 3", ["Bob"]),
    ("", []), (" ", []), ("13", []), ("30", []), ("2 3", []), ("N1", []), ("XY", []), ("77", []),
  ]

  play(() => {
    picker = each(Picker.all)
    tab = open_picker(picker)
    for (typed, meant) in meanings {
      tab.click(picker.field)
      tab.type(picker.field, typed)
      tab.press("enter")
      expect (typed, names_picked(tab, picker)) == (typed, meant)
      start_afresh(tab, picker)
    }
  })
}

test "whatever has been done in Supporters, Enter then adds nobody who wasn't typed"
    with scenarios, test_tabs {
  play(() => {
    tab = open_picker(:supporters)
    tab.type("Supporters", "2")
    tab.press("enter")
    tab.click("Supporters")
    tab.press("down")
    match each(0..7) {
      0 => tab.paste("Supporters", "2,")
      1 => tab.type("Supporters", "2")
      2 => tab.type("Supporters", "3,")
      3 => {
        tab.press("escape")
        tab.click("Supporters")
      }
      4 => tab.click("Wes (1, North)")
      5 => tab.click(css(".chip-remove"))
      else => {
        tab.type("Supporters", "x")
        tab.press("backspace")
      }
    }

    before = names_picked(tab, :supporters)
    tab.press("enter")
    expect names_picked(tab, :supporters) == before
  })
}

test "in each picker, a click or the arrow keys pick anyone who's suggested"
    with scenarios, test_tabs {
  set_time_limit(3m)
  play(() => {
    picker = each(Picker.all)
    tab = open_picker(picker)
    for (typed, key, name) in [("", "down", "Wes"), ("13", "down", "Hal"), ("N1", "up", "Kit")] {
      tab.focus(picker.field)
      if not typed.is_empty() { tab.type(picker.field, typed) }
      tab.press(key)
      tab.press("enter")
      expect names_picked(tab, picker) == [name]
      start_afresh(tab, picker)
    }

    for typed in ["", "13"] {
      tab.click(picker.field)
      if not typed.is_empty() { tab.type(picker.field, typed) }
      tab.click("Hal (130, North)")
      expect names_picked(tab, picker) == ["Hal"]
      start_afresh(tab, picker)
    }
  })
}

fn is_uncovered(tab: BrowserTab, button: Str) -> Bool {
  if not tab.is_visible(css(".floating-panel")) { return true }
  (it, list) = (tab.bounding_box(button), tab.bounding_box(css(".floating-panel")))
  list.y + list.height <= it.y or it.y + it.height <= list.y
}

test "nothing covers a dialog's buttons after a paste" with scenarios, test_tabs {
  browser_only()
  set_time_limit(3m)
  play(() => {
    picker = each(Picker.all)
    tab = open_picker(picker)
    if each(false, true) { tab.resize(390, 800) }
    for pasted in ["2, 3, 4", "1", "o", "nobody"] {
      tab.click(picker.field)
      tab.paste(picker.field, pasted)
      wait(1s)
      expect is_uncovered(tab, picker.button)
      start_afresh(tab, picker)
    }
  })
}

// ## One nomination

fn column(tab: BrowserTab, position: Int) -> List<Text> {
  tab.texts(css("tbody td:nth-child({position})"))
}

test "a nomination's screen shows each answer, and what hangs on each call"
    with scenarios, test_tabs {
  play(() => {
    officer = with_nomination()
    answer(officer, :confirmed, ["N1", "N2"])
    answer(officer, :denied, ["S1"])
    tab = linked("ann").open_tab("/")
    tab.click("Wes")
    expect tab.is_visible("5 named: 2 confirmed, 1 denied, 0 not reached, 2 yet to answer")
    expect tab.texts(css(".branches li"))
      == ["North is confirmed", "South has nobody", "East could still confirm", "West has nobody"]
    expect column(tab, 1) == ["Eve", "Ned", "Nia", "Noor", "Sam"]
    expect column(tab, 4) == ["Yet to answer", "Confirmed", "Confirmed", "Yet to answer", "Denied"]
    expect column(tab, 5)[0] == "Decides it either way 0 of 3 tries"
    expect column(tab, 5)[3] == "No need to call 0 of 3 tries"
    expect column(tab, 5)[4].starts_with("Recorded by Returning officer")
    expect not tab.is_visible("Add names") and not tab.is_visible("Strike Eve")
  })
}

test "someone who is named sees the totals, and is sent nobody's answer" with scenarios, test_tabs {
  play(() => {
    answer(with_nomination(), :denied, ["N1"])
    named = if each(true, false) {
      linked("sam", "S1", :officer)
    } else {
      linked("wes", "W1", :candidate)
    }

    seen = named.send(Server.nominations.detail("W1"))
    expect seen.history.is_empty()
      and seen.supporters.all(it => it.answer is none and it.recorded is none and it.stake is none)
    tab = named.open_tab("/nominations/W1")
    expect tab.is_visible("5 named: 0 confirmed, 1 denied, 0 not reached, 4 yet to answer")
    expect tab.count(css("tbody tr")) == 5 and tab.count(css("tbody button, tbody a, .status")) == 0
  })
}

test "the officer adds, strikes and takes back, and the history has it all"
    with scenarios, test_tabs {
  play(() => {
    officer = with_nomination()
    answer(officer, :denied, ["N1"])
    tab = officer.open_tab("/nominations/W1")
    tab.click("Add names")
    tab.paste("Supporters", "S2, N1,")
    tab.click("Add them")
    expect tab.is_visible("Added 1 new name.")
    tab.click("Strike Ned")
    tab.click("Strike")
    tab.click("Take back Nia's answer")
    tab.type("Reason", "Misheard")
    tab.click("Take it back")
    expect tab.is_visible("5 named: 0 confirmed, 0 denied, 0 not reached, 5 yet to answer")
    expect tab.texts(css(".history p")) == [
      "Took back the answer of Nia (N1, North): Misheard",
      "Struck Ned (N2, North).",
      "Added Sue (S2, South).",
      "Nia (N1, North) denied backing the nomination.",
      "Added Nia (N1, North), Ned (N2, North), Noor (N3, North), Sam (S1, South), Eve (E1, East).",
      "Entered the nomination.",
    ]
  })
}
