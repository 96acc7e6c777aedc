// Elections that earlier releases saved still open, and go by the rules in NOTES.md.
import test_tabs { css }
import server/scenarios { TestClient, move_clock }
import ../share/tally { Effort }
import ./account { signed_in }
import ./call_list
import ./decisions { names_stay_closed, reopen_wes, withdraw_wes }
import ./election { require_tries }
import ./links { link }
import ./main { play }
import ./names { close_names }
import ./nominations { wes }
import ./phoning { cy_has_one_fewer, misses_of, remove_missed }
import ./tries { cy, last_lines }

// The data folder of a release from before the rule on declaring invalid. Its election is that of
// `with_northern_nomination`, with Wes declared invalid before any call, and no closing time.
const declared_start: [u8] = embed "../test/earlier_election/state.0"
const declared_log: [u8] = embed "../test/earlier_election/state.1"

test "a declaration that an earlier release saved stands until it's reopened"
    with scenarios, test_tabs {
  play(files: [("data/state.0", declared_start), ("data/state.1", declared_log)], () => {
    officer = signed_in("admin")
    link(officer, "admin", none)
    tab = officer.open_tab("/election")
    tab.type("Title", "Board")
    tab.click("Save")
    saved = officer.send(Server.election.current())
    expect saved.title == "Board"
      and saved.names_close is none
      and wes(officer).standing == :invalid
    expect close_names(officer, after: 24h) fails e and e.message == names_stay_closed

    reopen_wes(officer)
    expect wes(officer).standing == :checking
  })
}

// Every scene gives its requests the same keys, and for a day a data folder would take them for
// repeats of those that made it.
fn forget_earlier_requests() { move_clock(48h) }

// The data folder of the release before there were tries. Its election is that of
// `with_cy_to_ring`, in which the officer has missed Cy at 9:00, 11:00 and 13:00.
const missed_start: [u8] = embed "../test/earlier_misses/state.0"
const missed_log: [u8] = embed "../test/earlier_misses/state.1"

test "calls that an earlier release saved as missed are listed, aren't tries, and can be removed"
    with scenarios, test_tabs {
  play(files: [("data/state.0", missed_start), ("data/state.1", missed_log)], () => {
    forget_earlier_requests()
    officer = signed_in("admin")
    expect officer.send(Server.election.current()).requirements.effort
      == Effort { tries: 3, hours_between: 1 }
    tab = officer.open_tab("/calls/4")
    expect tab.texts(css(".misses p")) == ["1:00 PM", "11:00 AM", "9:00 AM"].map(time => {
      Text("Returning officer got no answer on Mar 1, 2027, {time}")
    })

    expect tab.texts(css(".tries")) == ["0 of 3 tries"] and wes(officer).standing == :checking
    tab.click("No answer")
    expect cy(officer) == "1 of 3"

    remove_missed(officer, misses_of(officer)[2])
    expect cy(officer) == "1 of 3" and misses_of(officer).size == 3
  })
}

// The data folder of the release before missed calls could be removed. Its election is that of
// `with_cy_to_ring`, in which Sam has missed Cy at 9:00, 10:00 and 11:00. Val has named Bob and Di.
// Within one millisecond Sam missed Di, she was struck and named again, and he missed her twice
// more.
const tried_start: [u8] = embed "../test/earlier_tries/state.0"
const tried_log: [u8] = embed "../test/earlier_tries/state.1"

fn play_with_earlier_tries(scene: fn(TestClient, TestClient)) {
  play(files: [("data/state.0", tried_start), ("data/state.1", tried_log)], () => {
    forget_earlier_requests()
    scene(signed_in("admin"), signed_in("sam"))
  })
}

test "a try that an earlier release saved goes with its missed call" with scenarios {
  play_with_earlier_tries((officer, sam) => {
    expect cy(sam) == "not_reached" and wes(sam).standing == :needs_names
    is_decided = each(false, true)
    if is_decided { withdraw_wes(officer) }
    remove_missed(sam, misses_of(sam)[1])
    if is_decided { reopen_wes(officer) }
    expect cy(sam) == "2 of 3" and wes(sam).standing == :checking
    expect last_lines(sam, 1) == [cy_has_one_fewer]
  })
}

test "of an earlier release's calls at one instant, only those that are still tries take one away"
    with scenarios {
  play_with_earlier_tries((officer, sam) => {
    require_tries(officer, 3, 0)
    missed = misses_of(sam, "5")
    expect missed.size == 3 and missed.all(it => it.at == missed[0].at)
    var left = 2
    for position in each([0, 1, 2], [1, 0, 2], [2, 0, 1], [2, 1, 0]) {
      remove_missed(sam, missed[position], "5")
      left -= Int(position > 0)
      expect sam.send(Server.call_list.card("5")).call.questions[0].tried?.counted == left
    }
  })
}
