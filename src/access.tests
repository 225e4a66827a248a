import calls { Edit }
import server/access_test { Customer }
import server/scenarios { TestClient, anonymous }
import server/two_worlds
import ../share/details { Detail }
import ../share/sample_dates { closing, one_off, opening }
import ./account
import ./call_sheet
import ./callers
import ./main { play }
import ./pantries { Profile }
import ./people
import ./reset
import ./samples { sample_correction }
import ./steps {
  add_pantry, add_special, confirm_details, correct_detail, invited, joined, look, neighborhood_id,
  remove_special, set_policy, signed_in,
}

// The whole team works on the same pantries, so this is about roles. It finds each export by
// itself, and fails if one serves somebody whom `set_up_users` says it should refuse.
test "each route refuses those who may not use it" with scenarios {
  set_time_limit(5m)
  access_test.run(play, set_up_users, [
    :shared("/*"),
    :shared_reply("/_calls/neighborhoods/list"),
    :shared_reply("/_calls/directory/search"),
  ])
}

// The test above changes one input at a time, and a correction's `seen` and `value` have to be
// about the same detail. So it notes that it can't try each case, and this one does.
test "each kind of correction is refused to outsiders, and accepted from every role"
    with scenarios {
  value = sample_correction(each(Detail.all))
  play(() => {
    users = set_up_users("ann")
    admin = users.staff[0]
    id = add_pantry(admin, "Grace", "Riverside")
    correcting = Server.call_sheet.correct(look(admin, id, value.detail()), value)
    sheet = admin.send(Server.call_sheet.get(id))
    outsiders =
      users.refused.filter(((_, routes)) => routes == refused_to_visitors).map(it => copy it.0)
    expect outsiders.size == 2
    for outsider in outsiders + [anonymous()] {
      expect outsider.send(correcting) fails e and e.kind is :signed_out
    }

    expect admin.send(Server.call_sheet.get(id)) == sheet

    for number, member in users.people + users.staff {
      own = add_pantry(admin, "Pantry {number}", "Riverside")
      correct_detail(member, own, value)
      expect admin.send(Server.call_sheet.get(own)).details[Int(value.detail())].value == value
    }
  })
}

// The first test lets a `:shared` route send anything. This one plays a scene twice, changing only
// a secret, and fails if any route then sends an outsider something different.
test "only a coordinator can tell what a volunteer's email address is" with scenarios {
  set_time_limit(5m)
  two_worlds.run(play, worlds => {
    (admin, (bo, _)) = (signed_in("admin"), invited("bo"))
    set_policy(admin, "UTC")
    id = add_pantry(admin, "Grace", "Riverside")
    _ = worlds.secretly_either(
      owner: admin,
      outsiders: [bo, anonymous()],
      () => admin.post_call(Server.people.invite("Ann", "ann@example.com", :volunteer)),
      () => admin.post_call(Server.people.invite("Ann", "amy@example.com", :volunteer)),
    )
    try_hard_writes([bo, anonymous()], admin, id)
  })
}

test "a visitor can't tell who has called a pantry, or what they noted" with scenarios {
  set_time_limit(5m)
  two_worlds.run(play, worlds => {
    (admin, ann) = (signed_in("admin"), joined("ann"))
    id = add_pantry(admin, "Grace", "Riverside")
    confirm_details(ann, id)
    _ = worlds.secretly(owner: ann, outsiders: [anonymous()], () => {
      _ = ann.send(Server.account.set_name(Edit.of("ann", "Ann Lee")))
      ann.send(Server.callers.start(id))
      ann.post_call(Server.call_sheet.add_note(id, "Rosa's own number is 555-0166."))
    })

    try_hard_writes([anonymous()], admin, id)
  })
}

test "a visitor can't tell what a hidden pantry's details are" with scenarios {
  set_time_limit(5m)
  two_worlds.run(play, worlds => {
    // Ann's invitation gives the test a code to try on `reset/set_password`.
    (admin, _) = (signed_in("admin"), joined("ann"))
    id = add_pantry(admin, "Grace", "Riverside")
    seen = look(admin, id, :hours)
    _ = worlds.secretly_either(
      owner: admin,
      outsiders: [anonymous()],
      () => admin.post_call(Server.call_sheet.correct(seen, :hours([
        opening(:monday, "08:00", "12:00"),
      ]))),
      () => admin.post_call(Server.call_sheet.correct(seen, :hours([
        opening(:friday, "13:00", "14:00"),
      ]))),
    )
    try_hard_writes([anonymous()], admin, id)
  })
}

test "a visitor can't tell what a hidden pantry's special dates are" with scenarios {
  set_time_limit(5m)
  two_worlds.run(play, worlds => {
    (admin, _) = (signed_in("admin"), joined("ann"))
    set_policy(admin, "UTC")
    id = add_pantry(admin, "Grace", "Riverside")
    seen = look(admin, id, :hours)
    _ = worlds.secretly_either(
      owner: admin,
      outsiders: [anonymous()],
      () => admin.post_call(Server.call_sheet.add_special_date(seen, closing("03-01", "03-31"))),
      () => admin.post_call(
        Server.call_sheet.add_special_date(seen, one_off("03-02", "10:00", "11:00"))
      ),
    )
    try_hard_writes([anonymous()], admin, id)
  })
}

// `two_worlds` can't make up the arguments for these by itself.
fn try_hard_writes(outsiders: [TestClient], admin: TestClient, id: Str) {
  (seen, riverside) = (look(admin, id, :phone), neighborhood_id(admin, "Riverside"))
  profile = Profile { name: "Grace", neighborhood_id: riverside, visitor_note: "" }
  hours = [opening(:monday, "09:00", "12:00")]
  shut = closing("03-01", "03-31")
  for outsider in outsiders {
    _ = outsider.post_call(Server.call_sheet.add_special_date(look(admin, id, :hours), shut))
    _ = outsider.post_call(Server.call_sheet.remove_special_date(look(admin, id, :hours), shut))
    _ = outsider.post_call(Server.call_sheet.correct(seen, :phone("555-0177")))
    _ = outsider.post_call(Server.pantries.add(profile, "1 Oak St", "555-0177", hours))
    _ = outsider.post_call(Server.reset.set_password("a-guess", "a-password"))
  }
}

// Each of these lists what a role may use after `except`, so that a route that's added later is
// refused too. A route that visitors may use also needs a case in privacy.stet.
const refused_to_visitors = """
  /_calls/* except /_calls/session /_calls/sign_out /_calls/reset/* /_calls/account/me
  /_calls/account/join /_calls/account/sign_in /_calls/neighborhoods/list
  /_calls/directory/search /_calls/directory/server_time /_calls/reports/add
  """

const refused_to_volunteers = """
  /_calls/* except /_calls/session /_calls/sign_out /_calls/reset/* /_calls/account/*
  /_calls/neighborhoods/list /_calls/pantries/list /_calls/directory/*
  /_calls/call_list/* /_calls/call_sheet/* /_calls/callers/* /_calls/reports/add
  """

const refused_to_coordinators = """
  /_calls/people/* except /_calls/people/list /_calls/people/invite /_calls/people/withdraw
  /_calls/people/set_disabled
  """

// This is called twice, on one server. If the test can't make an export work, it prints a line to
// add here.
fn set_up_users(name: Str) -> Customer {
  (volunteer, signed_out, admin) = (joined(name), joined("old-{name}"), signed_in("admin"))
  expect signed_out.post("/_calls/sign_out", "").status() == 204
  ((coordinator, _), (leaver, leaver_id)) =
    (invited("lead-{name}", :coordinator), invited("left-{name}", :coordinator))
  admin.send(Server.people.set_disabled(leaver_id, true))
  set_policy(admin, "America/Chicago")
  id = add_pantry(admin, "{name} pantry", "{name} hill")
  for detail in Detail.all { correct_detail(volunteer, id, sample_correction(detail)) }
  for special in [closing("03-08", "03-09"), one_off("03-06", "10:00", "11:00")] {
    add_special(volunteer, id, special)
    remove_special(volunteer, id, special)
  }

  Customer {
    people: [copy volunteer],
    staff: [admin, copy coordinator],
    staff_only: ["/_calls/people/*"],
    refused: [
      (signed_out, refused_to_visitors),
      (leaver, refused_to_visitors),
      (volunteer, refused_to_volunteers),
      (coordinator, refused_to_coordinators),
    ],
  }
}
