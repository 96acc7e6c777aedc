import server/access_test { Customer }
import server/scenarios { anonymous }
import server/two_worlds
import ./account { joined, signed_in }
import ./main { play }
import ./people { invited }

// This fails if a user can see or change what's another's, or use what's only for staff. It finds
// each export by itself, and what everyone is meant to share is listed here.
test "each route keeps users apart" with scenarios {
  set_time_limit(5m)
  access_test.run(play, set_up_users, [
    :shared("/_calls/account/join"),
    :shared("/_calls/reset/*"),
    :shared("/_calls/election/current"),
  ])
}

// The test above lets a `:shared` route send anything. This one plays a scene twice, changing only
// a secret, and fails if any route then sends an outsider something different.
test "only an officer can tell what someone's email address is" with scenarios {
  set_time_limit(5m)
  two_worlds.run(play, worlds => {
    (admin, (bo, _)) = (signed_in("admin"), invited("bo"))
    _ = worlds.secretly_either(
      owner: admin,
      outsiders: [bo, anonymous()],
      () => admin.post_call(Server.people.invite("Ann", "ann@example.com", :candidate)),
      () => admin.post_call(Server.people.invite("Ann", "amy@example.com", :candidate)),
    )
  })
}

// Each role is refused everything but what follows `except`, so a route that's added later is too.
const not_for_scrutineers = """
  /_calls/* except /_calls/account/* /_calls/reset/* /_calls/session /_calls/sign_out
  /_calls/changes /_calls/election/current /_calls/answers/*
  /_calls/nominations/* /_calls/call_list/* /_calls/phoning/* /_calls/asking/*
  """

// This is called for each of two users, on one server. If the test can't make an export work, it
// prints a line to add here, and a release waits for that.
fn set_up_users(name: Str) -> Customer {
  (user, signed_out, admin) = (joined(name), joined("old-{name}"), signed_in("admin"))
  expect signed_out.post("/_calls/sign_out", "").status() == 204
  ((clerk, _), (leaver, leaver_id)) =
    (invited("clerk-{name}", :scrutineer), invited("left-{name}", :scrutineer))
  Customer {
    people: [user],
    staff: [copy admin, copy clerk],  // They may see every user's data.
    staff_only: [
      "/_calls/people/*", "/_calls/answers/*", "/_calls/call_list/*", "/_calls/phoning/*",
      "/_calls/decisions/*", "/_calls/asking/*", "/_calls/links/*", "/_calls/names/*",
      "/_calls/register/*", "/_calls/register_import/*", "/_calls/election/update",
      "/_calls/election/changes",
    ],
    refused: [(signed_out, "/_calls/account/me"), (clerk, not_for_scrutineers)],
    leavers: [(leaver, admin.new_call(Server.people.set_disabled(leaver_id, true)))],
  }
}
