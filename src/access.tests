import server/access_test { Customer }
import server/scenarios { anonymous }
import server/two_worlds
import ./account { joined, signed_in }
import ./main { play }
import ./pantries { add_pantry }
import ./people { invited }

// The whole team works on the same pantries, so this is about roles. It finds each export by
// itself, and fails if one serves somebody whom `set_up_users` says it should refuse.
test "each route refuses those who may not use it" with scenarios {
  set_time_limit(5m)
  access_test.run(play, set_up_users, [
    :shared("/*"),
    :shared_reply("/_calls/neighborhoods/list"),
    :shared_reply("/_calls/directory/search"),
  ])
}

// The test above lets a `:shared` route send anything. This one plays a scene twice, changing only
// a secret, and fails if any route then sends an outsider something different.
test "only a coordinator can tell what a volunteer's email address is" with scenarios {
  set_time_limit(5m)
  two_worlds.run(play, worlds => {
    (admin, (bo, _)) = (signed_in("admin"), invited("bo"))
    _ = worlds.secretly_either(
      owner: admin,
      outsiders: [bo, anonymous()],
      () => admin.post_call(Server.people.invite("Ann", "ann@example.com", :volunteer)),
      () => admin.post_call(Server.people.invite("Ann", "amy@example.com", :volunteer)),
    )
  })
}

// Each of these lists what a role may use after `except`, so that a route that's added later is
// refused too.
const refused_to_visitors = """
  /_calls/* except /_calls/session /_calls/sign_out /_calls/reset/* /_calls/account/me
  /_calls/account/join /_calls/account/sign_in /_calls/neighborhoods/list /_calls/directory/*
  /_calls/reports/add
  """

const refused_to_volunteers = """
  /_calls/* except /_calls/session /_calls/sign_out /_calls/reset/* /_calls/account/*
  /_calls/neighborhoods/list /_calls/pantries/list /_calls/directory/*
  /_calls/call_list/* /_calls/call_sheet/* /_calls/callers/* /_calls/reports/add
  """

const refused_to_coordinators = """
  /_calls/people/* except /_calls/people/list /_calls/people/invite /_calls/people/withdraw
  /_calls/people/set_disabled
  """

// This is called twice, on one server. If the test can't make an export work, it prints a line to
// add here.
fn set_up_users(name: Str) -> Customer {
  (volunteer, signed_out, admin) = (joined(name), joined("old-{name}"), signed_in("admin"))
  expect signed_out.post("/_calls/sign_out", "").status() == 204
  ((coordinator, _), (leaver, leaver_id)) =
    (invited("lead-{name}", :coordinator), invited("left-{name}", :coordinator))
  admin.send(Server.people.set_disabled(leaver_id, true))
  _ = add_pantry(admin, "{name} pantry", "{name} hill")
  Customer {
    people: [copy volunteer],
    staff: [admin, copy coordinator],
    staff_only: ["/_calls/people/*"],
    refused: [
      (signed_out, refused_to_visitors),
      (leaver, refused_to_visitors),
      (volunteer, refused_to_volunteers),
      (coordinator, refused_to_coordinators),
    ],
  }
}
