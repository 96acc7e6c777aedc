import calls { Edit }
import tasks
import test_tabs { css }
import server/scenarios { TestClient, power_loss, start, wait }
import ./answers { answer }
import ./call_list
import ./election { Settings, change_election, require_support, require_tries }
import ./links { link, linked }
import ./main { play }
import ./names { close_names }
import ./nominations { wes }
import ./register { edit_member }
import ./register_import { import_rows }
import ./samples { with_nomination, with_northern_nomination }

pub fn declare_wes_valid(officer: TestClient) {
  officer.send(Server.decisions.declare_valid(Seen.of(wes(officer))))
}

pub fn declare_wes_invalid(officer: TestClient) {
  officer.send(Server.decisions.declare_invalid(Seen.of(wes(officer)), "Short"))
}

pub fn withdraw_wes(officer: TestClient) {
  officer.send(Server.decisions.withdraw(Seen.of(wes(officer)), "Ill"))
}

pub fn reopen_wes(officer: TestClient) {
  officer.send(Server.decisions.reopen(Seen.of(wes(officer)), "Appeal"))
}

fn with_enough() -> TestClient {
  officer = with_nomination()
  answer(officer, :confirmed, ["N1", "N2", "S1"])
  officer
}

test "a nomination isn't valid on heads alone, or on branches alone" with scenarios {
  play(() => {
    officer = with_nomination()
    answer(officer, :confirmed, if each(true, false) { ["N1", "N2", "N3"] } else { ["N1", "S1"] })
    expect declare_wes_valid(officer) fails e
      and e.message.starts_with("Its confirmed supporters don't meet both")
    answer(officer, :confirmed, ["E1"])
    declare_wes_valid(officer)
    power_loss()
    start([])
    expect wes(officer).standing == :valid
  })
}

test "a scrutineer can't decide, and nor can an officer who is named" with scenarios {
  play(() => {
    _ = with_enough()
    for other in [linked("ann"), linked("wes", "W1", :officer), linked("eve", "E1", :officer)] {
      expect declare_wes_valid(other) fails e and e.kind is :forbidden
      expect declare_wes_invalid(other) fails e and e.kind is :forbidden
      expect reopen_wes(other) fails e and e.kind is :forbidden
      expect withdraw_wes(other) fails e and e.kind is :forbidden
    }
  })
}

test "a nomination is declared invalid only once names have closed, and never if it qualifies"
    with scenarios {
  play(() => {
    officer = with_nomination()
    answer(officer, :denied, ["S1", "E1"])
    expect declare_wes_invalid(officer) fails e
      and e.message == "Names haven't closed, so the candidate could still qualify."
    close_names(officer)
    declare_wes_invalid(officer)
    expect wes(officer).standing == :invalid

    reopen_wes(officer)
    require_support(officer, 1, 1)
    answer(officer, :confirmed, ["N1"])
    expect declare_wes_invalid(officer) fails e
      and e.message == "It meets the requirements, so it can't be declared invalid."
  })
}

test "one that could still qualify can't be declared invalid, even once names have closed"
    with scenarios, test_tabs {
  play(() => {
    officer = with_northern_nomination()
    answer(officer, :denied, ["2", "3"], candidate: "1")
    close_names(officer, after: -24h)
    tab = officer.open_tab("/nominations/1")
    expect tab.texts(css(".verdict .badge")) == ["Being checked"]
    expect tab.texts(css("main header button")) == ["Mark as withdrawn"]
    expect declare_wes_invalid(officer) fails e
      and e.message == "It could still qualify, if the remaining calls went well."

    answer(officer, :denied, ["4"], candidate: "1")
    wait(5s)
    expect tab.texts(css(".verdict .badge")) == ["Can't qualify"]
      and tab.is_visible("Declare invalid")
    declare_wes_invalid(officer)
    expect wes(officer).standing == :invalid and officer.send(Server.call_list.all()).is_empty()
  })
}

pub const names_stay_closed =
  "Names can't be opened while Wes's nomination stands invalid. Reopen that nomination first."

fn remove_closing(officer: TestClient) {
  change_election(officer, it => { it.names_close = none })
}

test "names stay closed until an invalid nomination is reopened" with scenarios {
  play(() => {
    officer = with_northern_nomination()
    answer(officer, :denied, ["2", "3", "4"], candidate: "1")
    close_names(officer, after: -24h)
    declare_wes_invalid(officer)
    expect remove_closing(officer) fails e and e.message == names_stay_closed
    expect close_names(officer, after: 24h) fails e and e.message == names_stay_closed
    close_names(officer, after: -168h)
    expect wes(officer).standing == :invalid

    reopen_wes(officer)
    close_names(officer, after: 24h)
    expect wes(officer).standing == :needs_names
  })
}

test "declaring invalid and opening names at once never both succeed" with scenarios {
  play(() => {
    (officer, deputy) = (with_nomination(), linked("deputy", role: :officer))
    answer(officer, :denied, ["S1", "E1"])
    close_names(officer)
    was = deputy.send(Server.election.current())
    crossing = [
      officer.new_call(Server.decisions.declare_invalid(Seen.of(wes(officer)), "Short")),
      deputy.new_call(Server.election.update(Edit.of(was, Settings { ..was, names_close: none }))),
    ]

    simulate(only: [], () => {
      statuses = tasks.map_index(2, i => crossing[i].send().status())
      expect statuses.count(it => it < 300) == 1 and statuses.all(it => it < 500)
      expect wes(officer).standing == if statuses[0] < 300 { :invalid } else { :needs_names }
    })
  })
}

test "nothing that a declaration rests on can change until it's reopened" with scenarios {
  play(() => {
    (officer, ann) = (with_nomination(), linked("ann"))
    answer(ann, :confirmed, ["N1", "N2"])
    taking_back = Server.answers.take_back(
      Seen.of(ann.send(Server.answers.record("W1", "S1", :confirmed))),
      "Oops",
    )
    declare_wes_valid(officer)
    expect ann.send(Server.call_list.all()).is_empty()
    expect ann.send(taking_back) fails e and e.message.contains("reopen")
    expect answer(ann, :denied, ["E1"]) fails e and e.message.contains("reopen")
    expect officer.send(Server.names.add("W1", ["S2"])) fails e and e.message.contains("reopen")
    expect officer.send(Server.names.strike("W1", "E1")) fails e and e.message.contains("reopen")
    expect require_support(officer, 4, 2) fails e and e.message.contains("Reopen")
    expect require_tries(officer, 2, 1) fails e and e.message.contains("Reopen")
    expect require_tries(officer, 3, 0) fails e and e.message.contains("Reopen")
    expect link(officer, "ann", "E1") fails e and e.message.contains("Reopen")
    expect edit_member(officer, "S1", it => { it.branch = "North" }) fails e
      and e.message.contains("Reopen")
    expect import_rows(officer, "S1,Sam,North,") fails e and e.message.contains("Reopen")

    reopen_wes(officer)
    edit_member(officer, "S1", it => { it.branch = "North" })
    expect wes(officer).standing == :checking
  })
}

test "a declaration and a taking back that cross never both succeed" with scenarios {
  play(() => {
    (officer, ann) = (with_nomination(), linked("ann"))
    answer(ann, :confirmed, ["N1", "N2"])
    last = Seen.of(ann.send(Server.answers.record("W1", "S1", :confirmed)))
    crossing = [
      officer.new_call(Server.decisions.declare_valid(Seen.of(wes(officer)))),
      ann.new_call(Server.answers.take_back(last, "Misheard")),
    ]

    simulate(only: [], () => {
      statuses = tasks.map_index(2, i => crossing[i].send().status())
      expect statuses.count(it => it < 300) == 1 and statuses.all(it => it < 500)
      expect wes(officer).standing == if statuses[0] < 300 { :valid } else { :checking }
    })
  })
}

test "a declaration that arrives late doesn't undo a reopening" with scenarios {
  play(() => {
    officer = with_enough()
    late = Server.decisions.declare_valid(Seen.of(wes(officer)))
    declare_wes_valid(officer)
    reopen_wes(officer)
    expect officer.send(late) fails e and e.message.contains("changed since you saw it")
  })
}

test "the officer declares a nomination valid, and later marks it as withdrawn"
    with scenarios, test_tabs {
  play(() => {
    tab = with_enough().open_tab("/nominations/W1")
    expect linked("ann").open_tab("/nominations/W1").count(css("main header button")) == 0
    tab.click("Declare valid")
    expect tab.has_text(css("dialog"), "It's confirmed by 3 supporters from 2 branches.")
    tab.click("Declare it valid")
    expect tab.texts(css(".verdict .badge")) == ["Declared valid"]
      and tab.count(css("tbody button")) == 0

    tab.click("Mark as withdrawn")
    tab.type("Reason", "Moved abroad")
    tab.click("Confirm")
    expect tab.texts(css("main header button")) == ["Reopen"]
    expect tab.texts(css(".history p"))[..2] == [
      "Marked it as withdrawn: Moved abroad",
      "Declared it valid, with 3 confirmed supporters from 2 branches.",
    ]
  })
}

test "the officer is stopped if a denial comes in while they're confirming"
    with scenarios, test_tabs {
  play(() => {
    (officer, ann) = (with_enough(), linked("ann"))
    tab = officer.open_tab("/nominations/W1")
    tab.click("Declare valid")
    answer(ann, :denied, ["E1"])
    wait(5s)
    tab.click("Declare it valid")
    expect tab.has_text(css("body"), "has changed since") and wes(officer).standing == :ready
  })
}

test "once names have closed, the officer can declare a short nomination invalid"
    with scenarios, test_tabs {
  play(() => {
    officer = with_nomination()
    answer(officer, :denied, ["S1", "E1"])
    expect not officer.open_tab("/nominations/W1").is_visible("Declare invalid")
    close_names(officer)
    tab = officer.open_tab("/nominations/W1")
    expect tab.is_visible("Would need 1 more name, from a new branch, but names have closed.")
    tab.click("Declare invalid")
    tab.type("Reason", "One branch only")
    tab.click("Confirm")
    expect tab.texts(css(".verdict .badge")) == ["Declared invalid"]
  })
}
