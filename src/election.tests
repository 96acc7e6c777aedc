import test_tabs { css }
import server/scenarios { TestClient, wait }
import ../share/tally { Effort, Hours, Required, Requirements, TryCount }
import ./account { signed_in }
import ./decisions { withdraw_wes }
import ./links { link, linked }
import ./main { play }
import ./names { close_names }
import ./people { invited }
import ./samples { with_northern_nomination }

pub fn change_election(officer: TestClient, make_change: fn(edit Settings)) {
  was = officer.send(Server.election.current())
  var wanted = copy was
  make_change(edit wanted)
  _ = officer.send(Server.election.update(Edit.of(was, wanted)))
}

pub fn all_changes(officer: TestClient) -> List<Event> {
  officer.send(Server.election.changes(1_000_000))
}

pub fn require_support(officer: TestClient, heads: Required, branches: Required) {
  change_election(officer, election => {
    election.requirements = Requirements { ..election.requirements, heads, branches }
    election.branches = ["North", "South", "East", "West"]
  })
}

pub fn require_tries(officer: TestClient, tries: TryCount, hours_between: Hours) {
  change_election(officer, it => { it.requirements.effort = Effort { tries, hours_between } })
}

test "requirements that nobody could meet are refused" with scenarios {
  play(() => {
    officer = signed_in("admin")
    expect require_support(officer, 2, 3) fails e
      and e.message == "The branch count can't be more than the head count."
    expect require_support(officer, 9, 5) fails e
      and e.message == "List at least 5 branches, or nobody could qualify."
    require_support(officer, 4, 4)
  })
}

test "two spellings of one branch can't be listed as two" with scenarios {
  play(() => {
    branches: List<Name> = ["North East", "South", " northeast"]
    expect change_election(signed_in("admin"), election => { election.branches = branches }) fails e
      and e.message.ends_with("is listed twice.")
  })
}

test "a branch is the same whatever kind of space is in its name" with scenarios {
  play(() => {
    pasted = Name.of("North{each("\u{a0}", "\u{2009}", "\t")}East") else panic("it's short")
    branches: List<Name> = ["North East", "South", pasted]
    expect change_election(signed_in("admin"), election => { election.branches = branches }) fails e
      and e.message.ends_with("is listed twice.")
  })
}

test "a scrutineer can read the requirements, but not set them" with scenarios {
  play(() => {
    require_support(signed_in("admin"), 3, 2)
    (sam, _) = invited("sam", :scrutineer)
    expect require_support(sam, 1, 1) fails e
      and e.message == "Only a returning officer can do that."
    expect sam.send(Server.election.current()).requirements
      == Requirements { heads: 3, branches: 2 }
  })
}

const is_named = "You're the candidate or a supporter on a nomination, so another returning officer has to change the head count, the branch count, the tries, the hours between them or the closing time."
const is_not_linked = "Your account isn't linked to the register yet, so you can't change the head count, the branch count, the tries, the hours between them or the closing time."

test "an officer who is named can change the title and the branches, and nothing else"
    with scenarios {
  play(() => {
    (officer, named) = (with_northern_nomination(), linked("deputy", each("1", "2"), :officer))
    if each(false, true) { withdraw_wes(officer) }

    was = officer.send(Server.election.current())
    expect require_support(named, 1, 1) fails e and e.kind is :forbidden and e.message == is_named
    expect require_support(named, 2, 2) fails e and e.message == is_named
    expect require_tries(named, 2, 1) fails e and e.message == is_named
    expect require_tries(named, 3, 2) fails e and e.message == is_named
    expect close_names(named, after: 1h) fails e and e.message == is_named
    expect change_election(named, it => {
      (it.title, it.requirements.heads) = ("Board", 1)
    }) fails e and e.message == is_named

    expect officer.send(Server.election.current()) == was

    change_election(named, it => { it.title = "Board" })
    change_election(named, it => { it.branches = ["North"] })
    expect officer.send(Server.election.current())
      == Settings { ..was, title: "Board", branches: ["North"] }
    close_names(officer)
    expect change_election(named, it => { it.names_close = none }) fails e and e.message == is_named
  })
}

test "an officer who is a member, but isn't named, can change all of it" with scenarios {
  play(() => {
    (_, val) = (with_northern_nomination(), linked("val", "6", :officer))
    require_support(val, 3, 2)
    close_names(val)
    saved = val.send(Server.election.current())
    expect saved.requirements == Requirements { heads: 3, branches: 2 }
      and saved.names_close is not none
  })
}

test "an officer has to be linked to change the requirements, once there's a nomination"
    with scenarios {
  play(() => {
    (deputy, _) = invited("deputy", :officer)
    require_support(deputy, 3, 1)
    close_names(deputy, after: 1h)
    officer = with_northern_nomination()
    expect require_support(deputy, 3, 1) fails e and e.message == is_not_linked
    link(officer, "deputy", none)
    require_support(deputy, 3, 1)
    expect officer.send(Server.election.current()).requirements.heads == 3
  })
}

test "names close at the very moment that was set" {
  closing = Moment.epoch() + 1h
  election = Election { ..State {}.election, names_close: closing }
  expect election.takes_names(closing - 1ms) and not election.takes_names(closing)
}

test "the officer sets up the election, and its history says what changed"
    with scenarios, test_tabs {
  play(() => {
    tab = signed_in("admin").open_tab("/election")
    tab.type("Title", "Council 2027")
    tab.type("Head count", "4")
    tab.paste("The society's branches", "North, South, East,")
    tab.type("Names close", "2027-03-05T17:00")
    tab.click("Save")
    expect tab.texts(css(".history p")) == [
      "Set names to close on 2027-03-05 at 17:00 UTC.",
      "Required 3 tries, with 1 hour between tries.",
      "Required 4 supporters from 3 branches.",
      "Listed the branches: North, South, East.",
      "Named the election “Council 2027”.",
    ]
  })
}

test "the officer sets the tries and the hours between them, within their limits"
    with scenarios, test_tabs {
  play(() => {
    officer = with_northern_nomination()
    (tab, since) = (officer.open_tab("/election"), all_changes(officer).size)
    expect (tab.value("Tries"), tab.value("Hours between tries")) == ("3", "1")
    for (tries, hours, most) in [
      ("0", "1", 10), ("11", "1", 10), ("3", "73", 72), ("3", "-1", 72),
    ] {
      tab.type("Tries", tries)
      tab.type("Hours between tries", hours)
      tab.click("Save")
      expect tab.has_text(css("form"), "to {most}.") and all_changes(officer).size == since
    }

    for (tries, hours) in [("10", "72"), ("1", "0")] {
      tab.type("Tries", tries)
      tab.type("Hours between tries", hours)
      tab.click("Save")
    }

    expect all_changes(officer).reversed()[since..].map(it => it.text) == [
      "Required 10 tries, with 72 hours between tries.",
      "Required 1 try, with 0 hours between tries.",
    ]
  })
}

const terms = ["Head count", "Branch count", "Tries", "Hours between tries", "Names close"]

test "an officer is shown what they can't change and why, and saves the rest"
    with scenarios, test_tabs {
  play(() => {
    officer = with_northern_nomination()
    close_names(officer, after: 90s)
    (barred, reason) = if each(true, false) {
      (linked("wes", "1", :officer), is_named)
    } else {
      (invited("new", :officer).0, is_not_linked)
    }

    (tab, was) = (barred.open_tab("/election"), officer.send(Server.election.current()))
    expect tab.texts(css("form .alert")) == [reason] and terms.all(it => tab.is_disabled(it))
    tab.type("Title", "Board")
    tab.click("Save")
    expect officer.send(Server.election.current()) == Settings { ..was, title: "Board" }

    other = officer.open_tab("/election")
    expect other.count(css("form .alert")) == 0 and not terms.any(it => other.is_disabled(it))
    require_support(officer, 3, 1)
    wait(5s)
    expect tab.value("Head count") == "3"
    tab.type("Title", "Senate")
    tab.click("Save")
    expect officer.send(Server.election.current()).title == "Senate"
  })
}

test "an officer who is named while they're typing can still save the title"
    with scenarios, test_tabs {
  play(() => {
    (officer, tab) =
      (with_northern_nomination(), linked("val", "6", :officer).open_tab("/election"))
    was = officer.send(Server.election.current())
    tab.type("Title", "Board")
    tab.type("Head count", "1")
    tab.type("Names close", "2027-03-05T17:00")
    is_away = each(false, true)
    if is_away { tab.visit("/") }
    _ = officer.send(Server.names.add("1", ["6"]))
    wait(5s)
    if is_away { tab.back() }
    expect (tab.value("Head count"), tab.value("Names close")) == ("2", "")
    tab.click("Save")
    expect officer.send(Server.election.current()) == Settings { ..was, title: "Board" }
  })
}

test "a long history is shown fifty lines at a time" with scenarios, test_tabs {
  play(() => {
    officer = signed_in("admin")
    for heads in 3..=102 { require_support(officer, heads, 2) }
    expect officer.send(Server.election.changes(2)).map(it => it.text)
      == ["Required 102 supporters from 2 branches.", "Required 101 supporters from 2 branches."]
    tab = officer.open_tab("/election")
    expect tab.count(css(".history li")) == 50
    tab.click("Show earlier")
    expect tab.count(css(".history li")) == 100
    tab.click("Show earlier")
    expect tab.count(css(".history li")) == 102 and not tab.is_visible("Show earlier")
    expect tab.texts(css(".history p")).last() == "Listed the branches: North, South, East, West."
  })
}
