import test_tabs { css }
import server/scenarios { wait }
import ./account { signed_in }
import ./links { link }
import ./main { play }
import ./people { invited }
import ./samples { with_nomination, with_register }

test "a new election's officer is shown which steps are left" with scenarios, test_tabs {
  play(() => {
    tab = signed_in("admin").open_tab("/")
    expect tab.count(css(".steps li")) == 4 and tab.count(css(".done")) == 0
    officer = with_register()
    wait(5s)
    expect tab.texts(css(".done a")) == ["Set the requirements", "Fill the register"]
    link(officer, "admin", none)
    _ = invited("ann", :scrutineer)
    wait(5s)
    expect tab.count(css(".done")) == 4
  })
}

test "a scrutineer who isn't linked yet is told why they have no calls" with scenarios, test_tabs {
  play(() => {
    _ = with_nomination()
    tab = invited("ann", :scrutineer).0.open_tab(each("/", "/calls"))
    expect tab.has_text(css(".alert"), "until the returning officer has linked your account")
    expect tab.count(css(".queue li, .left-out")) == 0
  })
}
