// The fields that pick members, and what the server suggests in them.
import test_tabs { BrowserTab, browser_only, css }
import server/scenarios { TestClient, wait }
import ./main { play }
import ./names
import ./nominations
import ./people { invited }
import ./register_import { import_rows }
import ./samples { with_nomination, with_northern_nomination, with_northern_register }

// Each field that picks members.
table Picker | address: Str     | opener: Str          | field: Str   | button: Str {
  candidate  | "/"              | "Enter a nomination" | "Candidate"  | "Enter it"
  supporters | "/"              | "Enter a nomination" | "Supporters" | "Enter it"
  more_names | "/nominations/6" | "Add names"          | "Supporters" | "Add them"
  account    | "/people"        | "Say who new is"     | "Member"     | "Link"
}

// Its register also has numbers that are parts of one another, and of a name.
fn open_picker(picker: Picker) -> BrowserTab {
  officer = with_northern_register()
  rows = ["23,Ida", "N10,Jo", "N11,Kit", "XYZ,Lou", "DI-1,Dinah", "99,Louis 77"]
  import_rows(officer, rows.map(it => Text("{it},North,")).join("\n"))
  _ = officer.send(Server.names.nominate("6", ["99"]))
  _ = invited("new", :scrutineer)
  tab = officer.open_tab(picker.address)
  tab.click(picker.opener)
  tab
}

// The names of the members who were picked from the list.
fn names_picked(tab: BrowserTab, picker: Picker) -> List<Text> {
  labels = if picker.field == "Supporters" {
    tab.texts(css(".chip"))
  } else {
    [tab.value(picker.field)]
  }

  labels.filter(it => it.contains(", North)")).map(it => Text(it.cut_text(" (").0))
}

fn start_afresh(tab: BrowserTab, picker: Picker) {
  tab.reload()
  tab.click(picker.opener)
}

test "the officer enters a nomination by picking names and pasting numbers"
    with scenarios, test_tabs {
  play(() => {
    tab = with_nomination().open_tab("/")
    tab.click("Enter a nomination")
    tab.type("Candidate", "wyn")
    tab.click("Wyn (W2, West)")
    tab.type("Supporters", "eli")
    tab.click("Eli (E2, East)")
    tab.paste("Supporters", "e1\ne2\n")
    tab.click("Enter it")
    expect tab.is_visible("Must give at least 1 more name, from a new branch.")
  })
}

test "names are saved at the first press, while suggestions are still on their way"
    with scenarios, test_tabs {
  play(() => {
    tab = with_nomination().open_tab("/nominations/W1")
    tab.set_network(:late_request(3s), only: "/_calls/register/suggest")
    tab.click("Add names")
    tab.paste("Supporters", "S2, E2,")
    tab.click("Add them")
    wait(5s)
    expect tab.has_text(css(".counts"), "7 named")

    tab.set_network(:ok)
    tab.click("Nominations")
    tab.click("Enter a nomination")
    tab.type("Candidate", "wyn")
    tab.click("Wyn (W2, West)")
    tab.set_network(:late_request(3s), only: "/_calls/register/suggest")
    tab.type("Supporters", "S2")
    tab.press("enter")
    tab.click("Enter it")
    wait(5s)
    expect tab.has_text(css(".counts"), "1 named")
  })
}

test "Add names refuses a number that nobody has, and says when nobody was new"
    with scenarios, test_tabs {
  play(() => {
    officer = with_northern_nomination()
    (typed, message, stays_open) = each(
      ("13", "Nobody on the register has the number 13.", true),
      ("2", "They were all named already, and a member counts once.", false),
    )

    tab = officer.open_tab("/nominations/1")
    tab.click("Add names")
    tab.type("Supporters", typed)
    tab.press("enter")
    tab.click("Add them")
    expect tab.is_visible(message) and tab.is_visible("Add them") == stays_open
    expect named_by(officer, "1") == ["Ada", "Bob", "Cy", "Di"]
  })
}

fn named_by(officer: TestClient, candidate: Str) -> List<Text> {
  officer.send(Server.nominations.detail(candidate)).supporters.map(it => it.name)
}

fn paste_and_save(tab: BrowserTab, numbers: Str, button: Str) {
  tab.click("Supporters")
  tab.paste("Supporters", numbers)
  wait(1s)
  for _ in 0..2 {
    if tab.is_visible(button) { tab.press("enter") }
  }

  if tab.is_visible(button) { tab.click(button) }
}

test "Enter after pasting numbers names just those members" with scenarios, test_tabs {
  play(() => {
    officer = with_northern_register()
    tab = officer.open_tab("/")
    tab.click("Enter a nomination")
    tab.type("Candidate", "val")
    tab.click("Val (6, North)")
    paste_and_save(tab, "2, 3, 4", "Enter it")
    expect named_by(officer, "6") == ["Ada", "Bob", "Cy"]
    tab.click("Add names")
    paste_and_save(tab, each("5\n130", "5\r\n130\r\n"), "Add them")
    expect named_by(officer, "6") == ["Ada", "Bob", "Cy", "Di", "Hal"]
  })
}

test "Enter after a number that nobody has doesn't pick one that's like it"
    with scenarios, test_tabs {
  play(() => {
    (tab, picker) = (with_northern_register().open_tab("/"), each(Picker.candidate, :supporters))
    tab.click(picker.opener)
    if each(false, true) { tab.set_network(:late_reply(2s), only: `"13"`) }
    tab.type(picker.field, "13")
    tab.press("enter")
    wait(5s)
    expect names_picked(tab, picker) == []
    for (typed, name) in [("130", "Hal"), ("ada", "Ada")] {
      tab.type(picker.field, typed)
      tab.press("enter")
      expect names_picked(tab, picker).has(name)
    }
  })
}

test "in each picker, Enter picks the member whose number or name was typed, or else nobody"
    with scenarios, test_tabs {
  set_time_limit(3m)
  meanings: List<(Text, List<Text>)> = [
    ("2", ["Ada"]), (" 002", ["Ada"]), ("n10", ["Jo"]), ("xyz", ["Lou"]),
    ("ada", ["Ada"]), ("ki", ["Kit"]), ("louis 77", ["Louis 77"]), ("bob 3", ["Bob"]),
    ("", []), (" ", []), ("13", []), ("30", []), ("2 3", []), ("N1", []), ("XY", []), ("77", []),
  ]

  play(() => {
    picker = each(Picker.all)
    tab = open_picker(picker)
    for (typed, meant) in meanings {
      tab.click(picker.field)
      tab.type(picker.field, typed)
      tab.press("enter")
      expect (typed, names_picked(tab, picker)) == (typed, meant)
      start_afresh(tab, picker)
    }
  })
}

test "whatever has been done in Supporters, Enter then adds nobody who wasn't typed"
    with scenarios, test_tabs {
  play(() => {
    tab = open_picker(:supporters)
    tab.type("Supporters", "2")
    tab.press("enter")
    tab.click("Supporters")
    tab.press("down")
    match each(0..7) {
      0 => tab.paste("Supporters", "2,")
      1 => tab.type("Supporters", "2")
      2 => tab.type("Supporters", "3,")
      3 => {
        tab.press("escape")
        tab.click("Supporters")
      }
      4 => tab.click("Wes (1, North)")
      5 => tab.click(css(".chip-remove"))
      else => {
        tab.type("Supporters", "x")
        tab.press("backspace")
      }
    }

    before = names_picked(tab, :supporters)
    tab.press("enter")
    expect names_picked(tab, :supporters) == before
  })
}

test "the list in Supporters only begins with a member whom Enter may pick"
    with scenarios, test_tabs {
  play(() => {
    (tab, first) = (open_picker(:supporters), css("[role=option]:first-child"))
    tab.paste("Supporters", "3,")
    expect tab.count(first) == 0
    tab.press("down")
    expect tab.texts(first) == ["Wes (1, North)"]
    tab.press("escape")
    tab.click("Supporters")
    expect tab.texts(first) == ["Nobody"]
    tab.press("down")
    expect tab.texts(first) == ["Nobody"]

    // The others only have a number like 13 or 3, and 3 has been chosen.
    for (typed, option) in [("ada", "Ada (2, North)"), ("13", "13"), ("3", "Nobody")] {
      tab.type("Supporters", typed)
      expect tab.texts(first) == [option]
    }

    tab.type("Supporters", each("", "nobody"))
    expect tab.count(first) == 0
  })
}

test "in each picker, a click or the arrow keys pick anyone who's suggested"
    with scenarios, test_tabs {
  set_time_limit(3m)
  play(() => {
    picker = each(Picker.all)
    tab = open_picker(picker)
    for (typed, key, name) in [("", "down", "Wes"), ("13", "down", "Hal"), ("N1", "up", "Kit")] {
      tab.focus(picker.field)
      if not typed.is_empty() { tab.type(picker.field, typed) }
      tab.press(key)
      tab.press("enter")
      expect names_picked(tab, picker) == [name]
      start_afresh(tab, picker)
    }

    for typed in ["", "13"] {
      tab.click(picker.field)
      if not typed.is_empty() { tab.type(picker.field, typed) }
      tab.click("Hal (130, North)")
      expect names_picked(tab, picker) == ["Hal"]
      start_afresh(tab, picker)
    }
  })
}

fn is_uncovered(tab: BrowserTab, button: Str) -> Bool {
  if not tab.is_visible(css(".floating-panel")) { return true }
  (it, list) = (tab.bounding_box(button), tab.bounding_box(css(".floating-panel")))
  list.y + list.height <= it.y or it.y + it.height <= list.y
}

test "nothing covers a dialog's buttons after a paste" with scenarios, test_tabs {
  browser_only()
  set_time_limit(3m)
  play(() => {
    picker = each(Picker.all)
    tab = open_picker(picker)
    if each(false, true) { tab.resize(390, 800) }
    for pasted in ["2, 3, 4", "1", "o", "nobody"] {
      tab.click(picker.field)
      tab.paste(picker.field, pasted)
      wait(1s)
      expect is_uncovered(tab, picker.button)
      start_afresh(tab, picker)
    }
  })
}
