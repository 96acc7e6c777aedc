import tasks
import test_tabs { css }
import server/scenarios { TestClient, wait }
import ../share/wording
import ./answers
import ./call_list { Need }
import ./decisions { withdraw_wes }
import ./election { require_tries }
import ./links { linked }
import ./main { play }
import ./names { close_names }
import ./nominations { Named, wes }
import ./phoning
import ./samples { Staff, miss_cy, with_cy_not_reached, with_cy_to_ring }

// ## Counting

fn minutes_counted(minutes: [Int], hours_between: Hours) -> List<Int> {
  made = minutes.map(it => Try { by: "sam", at: Moment.epoch() + 1m * it })
  counted(made, hours_between).map(it => (it - Moment.epoch()).ms() / 60_000)
}

expect minutes_counted([], 1) == []
expect minutes_counted([0, 30, 60, 119, 120], 1) == [0, 60, 120]
expect minutes_counted([0, 50, 100, 150, 160], 1) == [0, 100, 160]
expect minutes_counted([0, 4319, 4320], 72) == [0, 4320]
expect minutes_counted([5, 5, 5], 0) == [5, 5, 5] and minutes_counted([5, 5, 5], 1) == [5]

test "losing a try never makes more of them count" (gaps: List<u8>, hours: Hours, lost: u8) {
  var minutes = [0].list()
  for gap in gaps {
    minutes.push(minutes[minutes.size - 1] + Int(gap) * max(1, hours / 2))
  }

  before = minutes_counted(minutes, hours).size
  _ = minutes.remove(lost % minutes.size)
  expect before - 1 <= minutes_counted(minutes, hours).size <= before
}

// ## Helpers

pub fn cy_row(client: TestClient, candidate: Str = "1") -> Named {
  named = client.send(Server.nominations.detail(candidate)).supporters
  copy (named.first_where(it => it.name == "Cy") else panic("Cy isn't named"))
}

// Where Cy stands on that nomination.
pub fn cy(client: TestClient, candidate: Str = "1") -> Text {
  row = cy_row(client, candidate)
  if row.tried is some(it) { return "{it.counted} of {it.needed}" }
  row.answer?.name else "hidden"
}

pub fn tab_of(client: TestClient, name: Str) -> Need? {
  client.send(Server.call_list.all()).first_where(it => it.name == name)?.need
}

// The newest lines of Wes's history, with the oldest first.
pub fn last_lines(client: TestClient, count: Int) -> List<Text> {
  client.send(Server.nominations.detail("1")).history[..count].map(it => it.text).reversed()
}

pub const cy_is_not_reached =
  "Cy (4, South) is not reached, after 3 tries, with 1 hour between tries."

// ## Giving up

test "a supporter is not reached after three tries that are an hour apart"
    with scenarios, test_tabs {
  play(() => {
    sam = with_cy_to_ring().sam
    (call, page) = (sam.open_tab("/calls/4"), sam.open_tab("/nominations/1"))
    expect call.texts(css(".tries")) == ["0 of 3 tries"]
    miss_cy(sam, [0m, 30m, 30m, 59m])
    wait(5s)
    so_far = "2 of 3 tries · the next counts from Mar 1, 2027, 11:00:00 AM"
    expect call.texts(css(".tries")) == [so_far]
    expect page.texts(css(".tries")) == ["0 of 3 tries", so_far]
    expect page.texts(css(".verdict .badge")) == ["Being checked"]

    wait(2m)
    expect call.texts(css(".tries")) == ["2 of 3 tries"]
    call.click("No answer")
    wait(5s)
    expect page.texts(css("tbody .status")) == ["Confirmed", "Yet to answer", "Not reached"]
    expect page.texts(css(".history p"))[0] == cy_is_not_reached
    expect page.texts(css(".verdict > *")) == [
      "Needs more names",
      "Must give at least 1 more name, from a new branch.",
      "3 named: 1 confirmed, 0 denied, 1 not reached, 1 yet to answer",
    ]

    expect page.count(css(".meter:nth-child(2) .missing")) == 1
    expect call.texts(css("[role=tab]"))
      == ["Could matter (0)", "On hold (1)", "Not reached (1)", "Not needed (0)"]
    call.click("On hold (1)")
    expect call.texts(css(".queue strong")) == ["Bob"]
    call.click("Not reached (1)")
    expect call.texts(css(".queue strong")) == ["Cy"]
    page.click("I've asked them")
    expect wes(sam).asked is not none
  })
}

test "a candidate is told how many weren't reached, but not who" with scenarios, test_tabs {
  play(() => {
    _ = with_cy_not_reached()
    barred = each(linked("wes", "1", :candidate), linked("bob", "3", :officer))
    tab = barred.open_tab("/nominations/1")
    expect tab.is_visible("3 named: 1 confirmed, 0 denied, 1 not reached, 1 yet to answer")
    expect tab.count(css(".status, .tries, .history")) == 0 and cy(barred) == "hidden"
  })
}

test "someone who's not reached is still asked, and their answer is recorded"
    with scenarios, test_tabs {
  play(() => {
    sam = with_cy_not_reached().sam
    miss_cy(sam, [1h])
    expect last_lines(sam, 2)
      == ["Ada (2, North) confirmed backing the nomination.", cy_is_not_reached]
    tab = sam.open_tab("/calls/4")
    expect tab.texts(css(".questions small"))
      == ["Not reached, but their answer would still count."]
    tab.click("Start the call")
    (button, totals) =
      each(("Confirmed", "2 confirmed, 0 denied"), ("Denied", "1 confirmed, 1 denied"))
    tab.click("{button} backing Wes")
    expect wording.totals(wes(sam).tally) == "3 named: {totals}, 0 not reached, 1 yet to answer"
  })
}

test "a missed call is no try on a nomination that names the caller" with scenarios {
  play(() => {
    Staff { officer, sam, tam } = with_cy_to_ring()
    _ = officer.send(Server.names.nominate("6", ["4", "5"]))
    miss_cy(tam, [0h])
    miss_cy(sam, [1h, 1h])
    expect cy(sam) == "not_reached" and cy(sam, "6") == "2 of 3"
    expect tab_of(sam, "Cy") == :could_matter and tab_of(tam, "Cy") == :not_reached
    questions = sam.send(Server.call_list.card("4")).call.questions
    expect questions.map(it => (it.name, it.need, it.tried?.counted))
      == [("Val", :could_matter, some(2)), ("Wes", :not_reached, none)]
  })
}

test "of several people who miss someone at once, each makes a try, and one gives up"
    with scenarios {
  play(() => {
    Staff { officer, sam, tam } = with_cy_to_ring()
    require_tries(officer, 2, 0)
    callers = [copy officer, sam, tam]
    simulate(only: [], () => {
      statuses =
        tasks.map_index(3, i => callers[i].post_call(Server.phoning.miss("4", "")).status())
      expect statuses.all(it => it < 300) and cy(officer) == "not_reached"
      expect last_lines(officer, 2).count(it => it.contains("is not reached")) == 1
      require_tries(officer, 4, 0)
      expect cy(officer) == "3 of 4"
    })
  })
}

// ## Starting again

pub fn strike(officer: TestClient, member: Str) { officer.send(Server.names.strike("1", member)) }

pub fn add_name(officer: TestClient, member: Text) {
  _ = officer.send(Server.names.add("1", [member]))
}

test "tries start again once an answer is taken back or set aside" with scenarios {
  play(() => {
    Staff { officer, tam, .. } = with_cy_not_reached()
    recorded = tam.send(Server.answers.record("1", "4", :denied))
    miss_cy(officer, [1h])
    if each(true, false) {
      tam.send(Server.answers.take_back(Seen.of(recorded), "Misheard"))
    } else {
      add_name(officer, "5")
    }

    expect cy(officer) == "0 of 3" and wes(officer).standing == :checking
  })
}

test "a name that's struck loses its tries, but only on that nomination" with scenarios {
  play(() => {
    officer = with_cy_to_ring().officer
    _ = officer.send(Server.names.nominate("6", ["4"]))
    miss_cy(officer, [0h, 1h])
    strike(officer, "4")
    miss_cy(officer, [1h])
    add_name(officer, "4")
    expect cy(officer) == "0 of 3" and cy(officer, "6") == "not_reached"
  })
}

test "a name that's not reached can't be struck, and none can once names close"
    with scenarios, test_tabs {
  play(() => {
    officer = with_cy_not_reached().officer
    tab = officer.open_tab("/nominations/1")
    expect strike(officer, "4") fails e
      and e.message == "Cy wasn't reached, so their name has to stay."
    expect tab.is_visible("Strike Bob") and not tab.is_visible("Strike Cy")

    close_names(officer)
    wait(5s)
    expect strike(officer, "3") fails e and e.message == "Names have closed, so none can be struck."
    expect not tab.is_visible("Strike Bob")
    close_names(officer, after: 1h)
    strike(officer, "3")
  })
}

// ## Trying again

pub fn cy_as_seen(client: TestClient) -> Seen<NotReached> {
  Seen.of(cy_row(client).not_reached else panic("Cy is yet to answer"))
}

test "Try again takes a reason, and starts the tries again on that nomination alone"
    with scenarios, test_tabs {
  play(() => {
    Staff { officer, sam, .. } = with_cy_not_reached()
    _ = officer.send(Server.names.nominate("6", ["4", "5"]))
    expect cy(sam, "6") == "0 of 3"
    tab = sam.open_tab("/nominations/1")
    expect tab.texts(css("tbody button")) == ["Take back", "Try again"]
    tab.click("Try again for Cy")
    tab.type("Reason", " ")
    tab.click(css("dialog .primary"))
    expect tab.has_text(css("dialog"), "Give a reason") and cy(sam) == "not_reached"

    tab.type("Reason", "Back from holiday")
    tab.click(css("dialog .primary"))
    expect cy(sam) == "0 of 3" and wes(sam).standing == :checking
    expect tab.texts(css(".history p"))[0]
      == "Cy (4, South) is yet to answer, and will be tried again: Back from holiday"
    expect sam.open_tab("/calls/4").count(css(".misses li")) == 5

    miss_cy(sam, [0h, 1h, 1h])
    sam.send(Server.tries.try_again(cy_as_seen(sam), "New job"))
    expect cy(sam) == "0 of 3" and cy(sam, "6") == "not_reached"
  })
}

test "the Try again dialog doesn't come back with the next round of tries"
    with scenarios, test_tabs {
  play(() => {
    Staff { sam, tam, .. } = with_cy_not_reached()
    tab = sam.open_tab("/nominations/1")
    tab.click("Try again for Cy")
    tab.type("Reason", "Home")
    if each(true, false) {
      tab.click(css("dialog .primary"))
    } else {
      tam.send(Server.tries.try_again(cy_as_seen(tam), "Home"))
    }

    wait(5s)
    miss_cy(tam, [0h, 1h, 1h])
    wait(5s)
    expect tab.count(css("dialog")) == 0 and tab.is_visible("Try again for Cy")
  })
}

test "Try again is for someone who's not reached, on an open nomination that the caller may check"
    with scenarios {
  play(() => {
    Staff { officer, sam, .. } = with_cy_not_reached()
    seen = cy_as_seen(sam)
    for barred in [linked("bob", "3"), linked("wes", "1", :officer)] {
      expect barred.send(Server.tries.try_again(seen, "Home")) fails e and e.kind is :forbidden
    }

    for member in ["2", "3", "6", "9"] {
      other = Seen.of(NotReached { ..seen.value, member })
      expect sam.send(Server.tries.try_again(other, "Home")) fails e
        and e.message == "Only a supporter who's “Not reached” can be tried again."
    }

    withdraw_wes(officer)
    expect sam.send(Server.tries.try_again(seen, "Home")) fails e and e.message.contains("reopen")
    expect cy(sam) == "not_reached"
  })
}

test "a Try again that arrives late doesn't undo a second round of tries" with scenarios {
  play(() => {
    Staff { sam, tam, .. } = with_cy_not_reached()
    late = Server.tries.try_again(cy_as_seen(tam), "Home")
    sam.send(Server.tries.try_again(cy_as_seen(sam), "Home"))
    miss_cy(sam, [0h, 1h, 1h])
    expect tam.send(late) fails e and e.message.contains("changed since you saw it")
  })
}

test "declaring invalid and Try again at once never both succeed" with scenarios {
  play(() => {
    Staff { officer, sam, .. } = with_cy_not_reached()
    close_names(officer)
    crossing = [
      officer.new_call(Server.decisions.declare_invalid(Seen.of(wes(officer)), "Short")),
      sam.new_call(Server.tries.try_again(cy_as_seen(sam), "Home")),
    ]

    simulate(only: [], () => {
      statuses = tasks.map_index(2, i => crossing[i].send().status())
      expect statuses.count(it => it < 300) == 1 and statuses.all(it => it < 500)
      expect wes(officer).standing == if statuses[0] < 300 { :invalid } else { :checking }
    })
  })
}
