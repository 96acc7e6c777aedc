import test_tabs { css }
import server/scenarios { TestClient }
import ../share/tally { Required, Requirements }
import ./account { signed_in }
import ./main { play }
import ./people { invited }

pub fn change_election(officer: TestClient, make_change: fn(edit Settings)) {
  was = officer.send(Server.election.current())
  var wanted = copy was
  make_change(edit wanted)
  _ = officer.send(Server.election.update(Edit.of(was, wanted)))
}

pub fn require_support(officer: TestClient, heads: Required, branches: Required) {
  change_election(officer, election => {
    election.requirements = Requirements { heads, branches }
    election.branches = ["North", "South", "East", "West"]
  })
}

test "requirements that nobody could meet are refused" with scenarios {
  play(() => {
    officer = signed_in("admin")
    expect require_support(officer, 2, 3) fails e
      and e.message == "The branch count can't be more than the head count."
    expect require_support(officer, 9, 5) fails e
      and e.message == "List at least 5 branches, or nobody could qualify."
    require_support(officer, 4, 4)
  })
}

test "two spellings of one branch can't be listed as two" with scenarios {
  play(() => {
    branches: List<Name> = ["North East", "South", " northeast"]
    expect change_election(signed_in("admin"), election => { election.branches = branches }) fails e
      and e.message.ends_with("is listed twice.")
  })
}

test "a branch is the same whatever kind of space is in its name" with scenarios {
  play(() => {
    pasted = Name.of("North{each("\u{a0}", "\u{2009}", "\t")}East") else panic("it's short")
    branches: List<Name> = ["North East", "South", pasted]
    expect change_election(signed_in("admin"), election => { election.branches = branches }) fails e
      and e.message.ends_with("is listed twice.")
  })
}

test "a scrutineer can read the requirements, but not set them" with scenarios {
  play(() => {
    require_support(signed_in("admin"), 3, 2)
    (sam, _) = invited("sam", :scrutineer)
    expect require_support(sam, 1, 1) fails e
      and e.message == "Only a returning officer can do that."
    expect sam.send(Server.election.current()).requirements
      == Requirements { heads: 3, branches: 2 }
  })
}

test "names close at the very moment that was set" {
  closing = Moment.epoch() + 1h
  election = Election { ..State {}.election, names_close: closing }
  expect election.takes_names(closing - 1ms) and not election.takes_names(closing)
}

test "the officer sets up the election, and its history says what changed"
    with scenarios, test_tabs {
  play(() => {
    tab = signed_in("admin").open_tab("/election")
    tab.type("Title", "Council 2027")
    tab.type("Head count", "4")
    tab.paste("The society's branches", "North, South, East,")
    tab.type("Names close", "2027-03-05T17:00")
    tab.click("Save")
    expect tab.texts(css(".history p")) == [
      "Set names to close on 2027-03-05 at 17:00 UTC.",
      "Required 4 supporters from 3 branches.",
      "Listed the branches: North, South, East.",
      "Named the election “Council 2027”.",
    ]
  })
}

test "a long history is shown fifty lines at a time" with scenarios, test_tabs {
  play(() => {
    officer = signed_in("admin")
    for heads in 3..=52 { require_support(officer, heads, 2) }
    tab = officer.open_tab("/election")
    expect tab.count(css(".history li")) == 50
    tab.click("Show earlier")
    expect tab.texts(css(".history p")).last() == "Listed the branches: North, South, East, West."
  })
}
