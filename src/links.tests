import test_tabs { css }
import server/scenarios { TestClient }
import ../share/roles { Role }
import ./account { signed_in }
import ./main { play }
import ./people { account_of, invited }
import ./register { listing }
import ./samples { with_register }

// Links the account to the member who has that number, or else marks it as an outsider's.
pub fn link(officer: TestClient, name: Str, number: Text?) {
  seen = Seen.of(account_of(name).link)
  match number {
    some(found) => officer.send(Server.links.to_member(seen, found))
    none => officer.send(Server.links.to_outsider(seen))
  }
}

pub fn linked(name: Str, number: Text? = none, role: Role = :scrutineer) -> TestClient {
  (client, _) = invited(name, role)
  link(signed_in("admin"), name, number)
  client
}

test "an officer says who they are once, and then only another officer can" with scenarios {
  play(() => {
    officer = with_register()
    link(officer, "admin", "N1")
    expect link(officer, "admin", none) fails e
      and e.message == "Only another returning officer can change who you are."
    link(linked("deputy", role: :officer), "admin", none)
    expect account_of("admin").link.identity == :outsider
  })
}

test "a scrutineer can't say who anyone is, even themselves" with scenarios {
  play(() => {
    (_, (sam, _)) = (with_register(), invited("sam", :scrutineer))
    expect link(sam, each("sam", "admin"), none) fails e and e.kind is :forbidden
  })
}

test "an account is only linked to a member who is on the register, who then stays on it"
    with scenarios {
  play(() => {
    (officer, _) = (with_register(), linked("sam", "S1"))
    expect link(officer, "sam", "X9") fails e
      and e.message == "Nobody on the register has the number X9."
    expect officer.send(Server.register.remove(Seen.of(listing(officer, "S1")))) fails e
      and e.message == "Sam is linked to an account, so they have to stay on the register."
  })
}

test "after inviting someone, the officer is asked who they are" with scenarios, test_tabs {
  play(() => {
    tab = with_register().open_tab("/people")
    tab.click("Invite someone")
    tab.type("Their name", "Susan")
    tab.type("Their email", "sue@example.com")
    tab.click("Send the invitation")
    tab.type("Member", "su")
    tab.click("Sue (S2, South)")
    tab.click("Link")

    tab.click("Say who Returning officer is")
    tab.click("Not a member")
    tab.click("Change Returning officer")
    tab.click("Rename")
    tab.type("New name", "Rosa")
    tab.click("Save")
    expect tab.texts(css("td strong")) == ["Rosa", "Susan"]
    expect tab.texts(css("td:nth-child(4)")) == ["Not a member", "Sue (S2, South)"]
  })
}
