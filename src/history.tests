import test_tabs { css }
import server/scenarios { TestClient }
import ./answers { answer }
import ./election { all_changes, change_election }
import ./links { link, linked }
import ./main { play }
import ./nominations
import ./people { account_of, rename_account }
import ./register { Details, edit_member, listing }
import ./register_import { import_rows }
import ./samples { with_nomination, with_northern_nomination }

test "renaming an account doesn't put what it did in someone else's name" with scenarios {
  play(() => {
    (officer, ann, wes) = (with_nomination(), linked("ann"), linked("wes", "W1", :officer))
    answer(ann, :denied, ["N1"])
    change_election(wes, it => { it.title = "Board" })
    rename_account(wes, "ann", "Bo")
    rename_account(wes, "wes", "Returning officer")
    expect officer.send(Server.nominations.detail("W1")).history[0].by == "ann"
    changes = all_changes(officer)
    expect changes.first_where(it => it.text == "Named the election “Board”.")?.by == "wes"
  })
}

test "whatever an officer does to an account goes in the election's history" with scenarios {
  play(() => {
    (officer, _, wes) = (with_nomination(), linked("ann"), linked("wes", "W1", :officer))
    (ann, since) = (account_of("ann").id, all_changes(officer).size)
    zed = wes.send(Server.people.invite("Zed", "zed@example.com", :officer))
    link(wes, "zed", none)
    wes.send(Server.people.withdraw(zed))
    wes.send(Server.people.set_role(ann, :candidate))
    for is_disabled in [true, false] { wes.send(Server.people.set_disabled(ann, is_disabled)) }
    rename_account(wes, "wes", "Rosa")
    rename_account(wes, "wes", "wes")

    changes = all_changes(officer).reversed()
    expect changes[since..].map(it => Text("{it.by}: {it.text}")) == [
      "wes: Invited Zed (zed@example.com) as a returning officer.",
      "wes: Recorded that Zed isn't a member.",
      "wes: Withdrew the invitation of Zed.",
      "wes: Made ann a candidate.",
      "wes: Disabled the account of ann.",
      "wes: Enabled the account of ann.",
      "wes: Renamed the account of wes to Rosa.",
      "Rosa: Renamed the account of Rosa to wes.",
    ]
  })
}

fn lines_added_by(officer: TestClient, make_change: fn()) -> List<Text> {
  since = all_changes(officer).size
  make_change()
  all_changes(officer).reversed()[since..].map(it => it.text)
}

test "a change to a member's details goes in the election's history, named or not" with scenarios {
  play(() => {
    officer = with_nomination()
    import_rows(officer, "N1,Nina,East,999\nN2,Ned,North,555 0101\nS2,Susan,East,999")
    expect all_changes(officer)[..8].map(it => it.text) == [
      "Imported 3 members, 0 of them new.",
      "Renamed Sue (S2) to Susan.",
      "Changed the phone number of Sue (S2).",
      "Moved Sue (S2) from South to East.",
      "Renamed Nia (N1) to Nina.",
      "Changed the phone number of Nia (N1).",
      "Moved Nia (N1) from North to East.",
      "Recorded that Returning officer isn't a member.",
    ]
  })
}

test "the history has what an import changed, and not who was new or unchanged" with scenarios {
  play(() => {
    officer = with_northern_nomination()
    rows = "6,Val,South,555 0199\n2,Ada,North,555 0102\n7,Flo,North,555 0107"
    expect lines_added_by(officer, () => import_rows(officer, rows)) == [
      "Moved Val (6) from North to South.",
      "Changed the phone number of Val (6).",
      "Imported 3 members, 1 of them new.",
    ]

    vic = Details { name: "Vic", branch: "South", phone: "555 0199" }
    expect lines_added_by(officer, () => edit_member(officer, "6", it => { it = vic }))
      == ["Renamed Val (6) to Vic."]
    expect lines_added_by(officer, () => officer.send(Server.register.add("8", vic))) == []
    expect lines_added_by(officer, () => {
      expect import_rows(officer, "6,Val,North,\n9,Gus,Nroth,") fails e and e.kind is :invalid
    }) == []
  })
}

test "each detail that changes gets its line, whoever it is and however it's saved" with scenarios {
  play(() => {
    officer = with_northern_nomination()
    number = each("1", "2", "6")  // the candidate, a supporter, and neither
    is_imported = each(false, true)
    was = listing(officer, number).details
    (is_moved, has_new_phone, is_renamed) =
      (each(false, true), each(false, true), each(false, true))
    var now = copy was, expected = List<Text>()
    who: Text = "{was.name} ({number})"
    if is_moved {
      now.branch = "South"
      expected.push("Moved {who} from {was.branch} to {now.branch}.")
    }

    if has_new_phone {
      now.phone = ""
      expected.push("Changed the phone number of {who}.")
    }

    if is_renamed {
      now.name = "Zed"
      expected.push("Renamed {who} to {now.name}.")
    }

    if is_imported { expected.push("Imported 1 member, 0 of them new.") }
    expect lines_added_by(officer, () => if is_imported {
      import_rows(officer, "{number},{now.name},{now.branch.lower_ascii()},{now.phone}")
    } else {
      edit_member(officer, number, it => { it = copy now })
    }) == expected
  })
}

test "the Election screen still works after an import that changes 20,000 members"
    with scenarios, test_tabs {
  set_time_limit(3m)
  play(() => {
    officer = with_northern_nomination()
    for phone in ["555", "556"] {
      import_rows(officer, List.filled_by(20_000, i => Text("M{i},Max,North,{phone}")).join("\n"))
    }

    tab = officer.open_tab("/election")
    tab.click("Show earlier")
    tab.type("Title", "Board")
    tab.click("Save")
    lines = tab.texts(css(".history p"))
    expect lines.size == 100 and lines[99] == "Changed the phone number of Max (M19902)."
    expect lines[..2] == ["Named the election “Board”.", "Imported 20,000 members, 0 of them new."]
  })
}
