import server/scenarios
import ./answers { answer }
import ./election { all_changes, change_election }
import ./links { link, linked }
import ./main { play }
import ./names { with_nomination }
import ./people { account_of, rename_account }
import ./nominations

test "renaming an account doesn't put what it did in someone else's name" with scenarios {
  play(() => {
    (officer, ann, wes) = (with_nomination(), linked("ann"), linked("wes", "W1", :officer))
    answer(ann, :denied, ["N1"])
    change_election(wes, it => { it.title = "Board" })
    rename_account(wes, "ann", "Bo")
    rename_account(wes, "wes", "Returning officer")
    expect officer.send(Server.nominations.detail("W1")).history[0].by == "ann"
    changes = all_changes(officer)
    expect changes.first_where(it => it.text == "Named the election “Board”.")?.by == "wes"
  })
}

test "whatever an officer does to an account goes in the election's history" with scenarios {
  play(() => {
    (officer, _, wes) = (with_nomination(), linked("ann"), linked("wes", "W1", :officer))
    (ann, since) = (account_of("ann").id, all_changes(officer).size)
    zed = wes.send(Server.people.invite("Zed", "zed@example.com", :officer))
    link(wes, "zed", none)
    wes.send(Server.people.withdraw(zed))
    wes.send(Server.people.set_role(ann, :candidate))
    for is_disabled in [true, false] { wes.send(Server.people.set_disabled(ann, is_disabled)) }
    rename_account(wes, "wes", "Rosa")
    rename_account(wes, "wes", "wes")

    changes = all_changes(officer).reversed()
    expect changes[since..].map(it => Text("{it.by}: {it.text}")) == [
      "wes: Invited Zed (zed@example.com) as a returning officer.",
      "wes: Recorded that Zed isn't a member.",
      "wes: Withdrew the invitation of Zed.",
      "wes: Made ann a candidate.",
      "wes: Disabled the account of ann.",
      "wes: Enabled the account of ann.",
      "wes: Renamed the account of wes to Rosa.",
      "Rosa: Renamed the account of Rosa to wes.",
    ]
  })
}
