import server/scenarios
import ./answers { answer }
import ./election { require_support }
import ./links { linked }
import ./main { play }
import ./names { with_nomination }
import ./people { rename_account }
import ./nominations

test "renaming an account doesn't put what it did in someone else's name" with scenarios {
  play(() => {
    (officer, ann, wes) = (with_nomination(), linked("ann"), linked("wes", "W1", :officer))
    answer(ann, :denied, ["N1"])
    require_support(wes, 1, 1)
    rename_account(wes, "ann", "Bo")
    rename_account(wes, "wes", "Returning officer")
    expect officer.send(Server.nominations.detail("W1")).history[0].by == "ann"
    changes = officer.send(Server.election.changes())
    expect changes.first_where(it => it.text == "Required 1 supporter from 1 branch.")?.by == "wes"
  })
}
