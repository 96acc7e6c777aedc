import test_tabs { css }
import server/scenarios { TestClient }
import ./answers { answer }
import ./decisions { withdraw_wes }
import ./election { all_changes, change_election }
import ./links { linked }
import ./main { play }
import ./names
import ./nominations { wes }
import ./people { invited }
import ./register_import { import_rows }
import ./samples { import_zeds, with_nomination, with_northern_nomination, with_register }

pub fn listing(officer: TestClient, number: Str) -> Listing {
  found = officer.send(Server.register.list(Query { search: number })).rows
  copy (found.first_where(it => it.number == number) else panic("they aren't listed"))
}

// Give `read_by` if the client may not read the register, so that it's the edit that's refused.
pub fn edit_member(
  client: TestClient,
  number: Str,
  read_by: TestClient? = none,
  make_change: fn(edit Details),
) {
  was = listing(read_by else client, number).details
  var wanted = copy was
  make_change(edit wanted)
  _ = client.send(Server.register.update(number, Edit.of(was, wanted)))
}

expect canonical_number(" m-07 ") == "M-07"
expect canonical_number("0042") == "42"
expect canonical_number("000") == "0" and canonical_number("007A") == "007A"

type Digit = Int where 0 <= it <= 9

test "leading zeros are dropped, however long the number" (first: Digit, rest: [Digit; 19]) {
  number: Text = "{max(first, 1)}{rest[..each(0..=19)].map(it => Text("{it}")).join("")}"
  expect canonical_number("0".repeat(each(0, 1, 30)) + number) == number
}

test "a member can't be on the register twice under two spellings of their number" with scenarios {
  play(() => {
    (officer, again) = (with_register(), Details { name: "Nia B", branch: "South", phone: "" })
    expect officer.send(Server.register.add(" n1", again)) fails e
      and e.message == "Nia already has that number."
    expect officer.send(Server.register.add("N 1", again)) fails e and e.kind is :invalid
    expect officer.send(Server.register.add("", again)) fails e and e.kind is :invalid
  })
}

test "a long membership number can't be entered again with a leading zero" with scenarios {
  play(() => {
    (officer, abe) = (with_register(), Details { name: "Abe", branch: "South", phone: "" })
    officer.send(Server.register.add("9876543210987654321", abe))
    expect officer.send(Server.register.add("09876543210987654321", abe)) fails e
      and e.message == "Abe already has that number."
  })
}

test "a member's branch is one of the election's, which is then kept" with scenarios {
  play(() => {
    officer = with_register()
    expect edit_member(officer, "N1", it => { it.branch = "Nroth" }) fails e
      and e.message == "Nroth isn't one of the election's branches."
    edit_member(officer, "N1", it => { it.branch = " south" })
    expect listing(officer, "N1").details.branch == "South"
    expect change_election(officer, it => { it.branches = ["North", "South", "East"] }) fails e
      and e.message == "West still has 2 members on the register, so it can't be removed."
  })
}

test "a member stays on the register for as long as a nomination names them" with scenarios {
  play(() => {
    officer = with_nomination()
    expect officer.send(Server.register.remove(Seen.of(listing(officer, each("W1", "E1"))))) fails e
      and e.message.ends_with("is on a nomination, so they have to stay on the register.")
    officer.send(Server.names.strike("W1", "E1"))
    officer.send(Server.register.remove(Seen.of(listing(officer, "E1"))))
  })
}

test "only an officer sees the register or changes it" with scenarios {
  play(() => {
    (officer, (sam, _)) = (with_register(), invited("sam", :scrutineer))
    nia = listing(officer, "N1")
    expect listing(sam, "N1") fails e and e.kind is :forbidden
    expect sam.send(Server.register.add("X1", nia.details)) fails e and e.kind is :forbidden
    expect sam.send(Server.register.update("N1", Edit.of(nia.details, nia.details))) fails e
      and e.kind is :forbidden
    expect sam.send(Server.register.remove(Seen.of(nia))) fails e and e.kind is :forbidden
  })
}

test "the officer adds, finds, edits and removes a member" with scenarios, test_tabs {
  play(() => {
    tab = with_register().open_tab("/register")
    tab.click("Add a member")
    tab.type("Membership number", "w3")
    tab.type("Full name", "Abe")
    tab.type("Their branch", "West")
    tab.click("Add")
    expect tab.texts(css("tbody td:first-child"))
      == ["Abe", "Eli", "Eve", "Ned", "Nia", "Noor", "Sam", "Sue", "Wes", "Wyn"]

    tab.click("Edit Abe")
    tab.type("Phone number", "555 0199")
    tab.click("Save")
    tab.visit("/register?search=w3")
    expect tab.texts(css("tbody td")) == ["Abe", "W3", "West", "555 0199", ""]
    tab.click("Remove Abe")
    tab.click("Remove")
    expect not tab.is_visible("Abe")
  })
}

test "the register is filtered and sorted by branch" with scenarios, test_tabs {
  play(() => {
    officer = with_register()
    tab = officer.open_tab("/register")
    tab.click(css("th button", text: "Branch"))
    expect tab.texts(css("tbody td:first-child"))[1..4] == ["Eve", "Ned", "Nia"]
    edit_member(officer, "W2", it => { it.branch = "East" })
    query = Query { sort: "details.branch" }
      .with_filter("details.branch", "East", true)
      .with_filter("details.branch", "South", true)
    expect officer.send(Server.register.list(query)).rows.map(it => it.details.name)
      == ["Eli", "Eve", "Wyn", "Sam", "Sue"]
  })
}

test "a long register is shown a page at a time, in an order that outlasts a reload"
    with scenarios, test_tabs {
  play(() => {
    officer = with_northern_nomination()
    _ = import_zeds(officer)
    (tab, numbers) = (officer.open_tab("/register"), css("tbody td:nth-child(2)"))
    expect tab.count(numbers) == 25 and tab.screen().contains("of 104")
    tab.click(css("th button", text: "Number"))
    expect tab.texts(numbers)[..8] == ["1", "2", "3", "4", "5", "6", "130", "201"]
    tab.click(css("th button", text: "Number"))
    expect tab.texts(numbers)[..2] == ["297", "296"]
    tab.reload()
    expect tab.texts(numbers)[..2] == ["297", "296"]
  })
}

expect digits_of("+0 (555) 01-04 ext. 2") == [0, 5, 5, 5, 0, 1, 0, 4, 2]
expect digits_of("５５５ ٠١٠٤") == digits_of("555 0104")
expect digits_of("") == [] and digits_of("ask Ada") == []

// ## Who may edit a member

test "an officer who is named can't make up the branch count by moving a supporter" with scenarios {
  play(() => {
    officer = with_nomination()
    answer(officer, :confirmed, ["N1", "N2", "N3"])
    answer(officer, :denied, ["S1", "E1"])
    barred = match each(0, 1, 2) {
      0 => linked("wes", "W1", :officer)
      1 => linked("sam", "S1", :officer)
      else => invited("new", :officer).0  // Until they're linked, they could be anyone.
    }

    expect edit_member(barred, "N1", it => { it.branch = "West" }) fails e
      and e.kind is :forbidden
      and e.message
        == "Nia is named on a nomination that you can't change, so another returning officer has to change their details."
    expect import_rows(barred, "N1,Nia,West,555 0100") fails e
      and e.message.starts_with("Line 2: Nia is named on a nomination that you can't change")
    expect wes(officer).standing == :needs_names

    // They still keep the rest of the register.
    edit_member(barred, "S2", it => { it.branch = "West" })
    import_rows(barred, "N1,Nia,North,555 0100")
    edit_member(officer, "N1", it => { it.branch = "West" })
    expect wes(officer).standing == :ready
  })
}

test "every nomination that names a member has a say in who moves them, even a withdrawn one"
    with scenarios {
  play(() => {
    officer = with_nomination()
    _ = officer.send(Server.names.nominate("E2", ["N1", "S2"]))
    withdraw_wes(officer)
    named = linked("wes", "W1", :officer)
    expect edit_member(named, "N1", it => { it.branch = "West" }) fails e and e.kind is :forbidden
    edit_member(named, "S2", it => { it.branch = "West" })
  })
}

test "an officer who is named can't have a supporter's call go to someone else" with scenarios {
  play(() => {
    officer = with_nomination()
    barred = match each(0, 1, 2) {
      0 => linked("wes", "W1", :officer)
      1 => linked("nia", "N1", :officer)
      else => invited("new", :officer).0
    }

    sam = listing(officer, "S1").details
    friend = each(Details { ..sam, phone: "555 0199" }, Details { ..sam, name: "Sam's wife" })
    editing = Server.register.update("S1", Edit.of(sam, friend))
    expect barred.send(editing) fails e and e.kind is :forbidden
    expect import_rows(barred, "S1,{friend.name},South,{friend.phone}") fails e
      and e.message.starts_with("Line 2: Sam is named on a nomination that you can't change")
    expect listing(officer, "S1").details == sam
    expect officer.send(editing) == friend
  })
}

test "an officer who is named can't have the calls ask about another name" with scenarios {
  play(() => {
    officer = with_northern_nomination()
    (standing, backing) = (linked("wes", "1", :officer), linked("ada", "2", :officer))
    unlinked = invited("new", :officer).0
    if each(false, true) { withdraw_wes(officer) }

    (was, history) = (listing(officer, "1").details, all_changes(officer))
    sheet = "number,name,branch,phone\n7,Ann,North,\n1,Val,North,555 0101"
    why = "Wes has a nomination that you can't change, so another returning officer has to change their name."
    for barred in [standing, backing, unlinked] {
      expect edit_member(barred, "1", it => { it.name = "Val" }) fails e
        and e.kind is :forbidden
        and e.message == why
      expect barred.send(Server.register_import.from_text(sheet)) fails e
        and e.message == "Line 3: {why} Nothing was imported."
    }

    expect listing(officer, "1").details == was and all_changes(officer) == history
    expect officer.send(Server.register.suggest("Ann")).is_empty()

    // He still keeps the rest of the register, and of his own row.
    expect standing.send(Server.register_import.from_text(sheet.replace("Val", "Wes"))).added == 1
    moved = Details { ..was, branch: "South", phone: "555 0199" }
    expect standing.send(Server.register.update("1", Edit.of(was, moved))) == moved
    edit_member(standing, "6", it => { it.name = "Valerie" })

    edit_member(officer, "1", it => { it.name = "Wesley" })
    expect all_changes(officer)[0].text == "Renamed Wes (1) to Wesley."
  })
}
