import test_tabs { css }
import server/scenarios { TestClient }
import ./election { change_election }
import ./main { play }
import ./people { invited }
import ./samples { with_register }

pub fn listing(officer: TestClient, number: Str) -> Listing {
  found = officer.send(Server.register.list(Query { search: number })).rows
  copy (found.first_where(it => it.number == number) else panic("they aren't listed"))
}

// Give `read_by` if the client may not read the register, so that it's the edit that's refused.
pub fn edit_member(
  client: TestClient,
  number: Str,
  read_by: TestClient? = none,
  make_change: fn(edit Details),
) {
  was = listing(read_by else client, number).details
  var wanted = copy was
  make_change(edit wanted)
  _ = client.send(Server.register.update(number, Edit.of(was, wanted)))
}

expect canonical_number(" m-07 ") == "M-07"
expect canonical_number("0042") == "42"
expect canonical_number("000") == "0" and canonical_number("007A") == "007A"

type Digit = Int where 0 <= it <= 9

test "leading zeros are dropped, however long the number" (first: Digit, rest: [Digit; 19]) {
  number: Text = "{max(first, 1)}{rest[..each(0..=19)].map(it => Text("{it}")).join("")}"
  expect canonical_number("0".repeat(each(0, 1, 30)) + number) == number
}

test "a member can't be on the register twice under two spellings of their number" with scenarios {
  play(() => {
    (officer, again) = (with_register(), Details { name: "Nia B", branch: "South", phone: "" })
    expect officer.send(Server.register.add(" n1", again)) fails e
      and e.message == "Nia already has that number."
    expect officer.send(Server.register.add("N 1", again)) fails e and e.kind is :invalid
    expect officer.send(Server.register.add("", again)) fails e and e.kind is :invalid
  })
}

test "a long membership number can't be entered again with a leading zero" with scenarios {
  play(() => {
    (officer, abe) = (with_register(), Details { name: "Abe", branch: "South", phone: "" })
    officer.send(Server.register.add("9876543210987654321", abe))
    expect officer.send(Server.register.add("09876543210987654321", abe)) fails e
      and e.message == "Abe already has that number."
  })
}

test "a member's branch is one of the election's, which is then kept" with scenarios {
  play(() => {
    officer = with_register()
    expect edit_member(officer, "N1", it => { it.branch = "Nroth" }) fails e
      and e.message == "Nroth isn't one of the election's branches."
    edit_member(officer, "N1", it => { it.branch = " south" })
    expect listing(officer, "N1").details.branch == "South"
    expect change_election(officer, it => { it.branches = ["North", "South", "East"] }) fails e
      and e.message == "West still has 2 members on the register, so it can't be removed."
  })
}

test "only an officer sees the register or changes it" with scenarios {
  play(() => {
    (officer, (sam, _)) = (with_register(), invited("sam", :scrutineer))
    nia = listing(officer, "N1")
    expect listing(sam, "N1") fails e and e.kind is :forbidden
    expect sam.send(Server.register.add("X1", nia.details)) fails e and e.kind is :forbidden
    expect sam.send(Server.register.update("N1", Edit.of(nia.details, nia.details))) fails e
      and e.kind is :forbidden
    expect sam.send(Server.register.remove(Seen.of(nia))) fails e and e.kind is :forbidden
  })
}

test "the officer adds, finds, edits and removes a member" with scenarios, test_tabs {
  play(() => {
    tab = with_register().open_tab("/register")
    tab.click("Add a member")
    tab.type("Membership number", "w3")
    tab.type("Full name", "Abe")
    tab.type("Their branch", "West")
    tab.click("Add")
    expect tab.texts(css("tbody td:first-child"))
      == ["Abe", "Eli", "Eve", "Ned", "Nia", "Noor", "Sam", "Sue", "Wes", "Wyn"]

    tab.click("Edit Abe")
    tab.type("Phone number", "555 0199")
    tab.click("Save")
    tab.visit("/register?search=w3")
    expect tab.texts(css("tbody td")) == ["Abe", "W3", "West", "555 0199", ""]
    tab.click("Remove Abe")
    tab.click("Remove")
    expect not tab.is_visible("Abe")
  })
}

test "the register is filtered and sorted by branch" with scenarios, test_tabs {
  play(() => {
    officer = with_register()
    tab = officer.open_tab("/register")
    tab.click(css("th button", text: "Branch"))
    expect tab.texts(css("tbody td:first-child"))[1..4] == ["Eve", "Ned", "Nia"]
    edit_member(officer, "W2", it => { it.branch = "East" })
    query = Query { sort: "details.branch" }
      .with_filter("details.branch", "East", true)
      .with_filter("details.branch", "South", true)
    expect officer.send(Server.register.list(query)).rows.map(it => it.details.name)
      == ["Eli", "Eve", "Wyn", "Sam", "Sue"]
  })
}

expect digits_of("+0 (555) 01-04 ext. 2") == [0, 5, 5, 5, 0, 1, 0, 4, 2]
expect digits_of("５５５ ٠١٠٤") == digits_of("555 0104")
expect digits_of("") == [] and digits_of("ask Ada") == []
