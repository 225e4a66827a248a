// What people do in a scene, by calling the server as their page would. screens.tests has what they
// do in a tab.
//
// `Server.FILE.NAME(…)` makes the call. A client's `send` sends it and returns the result, or fails
// as it would on the page. `post_call` returns the whole reply.
import calls { Edit, Seen }
import server/scenarios {
  Checkpoint, TestClient, anonymous, as_user, becomes_true, checkpoint, kill, last_as_reply,
  main_host, start, wait,
}
import ../share/details { Address, Detail, Phone, Value }
import ../share/freshness { TrustPeriods }
import ../share/hours { Hours }
import ../share/sample_dates { at, on, opening }
import ../share/special_dates { SpecialDate }
import ./account
import ./call_sheet { SeenDetail }
import ./neighborhoods
import ./pantries { Profile }
import ./pantry { PantryName, VisitorNote }
import ./people
import ./policy { Policy }
import ./reset
import ./roles { Role }

// ## Accounts

// The settings in `play` add an admin, who is `signed_in("admin")`.
pub fn signed_in(name: Str) -> TestClient {
  signing_in = Server.account.sign_in("{name}@example.com", "a-password")
  as_user(name).with_login(anonymous().post_call(signing_in))
}

// Returns someone whom the admin has invited, and their account's id.
pub fn invited(name: Str, role: Role = :volunteer) -> (TestClient, Text) {
  (admin, since) = (signed_in("admin"), checkpoint())
  admin.send(Server.people.invite(name, "{name.lower_ascii()}@example.com", role))
  anonymous().send(Server.reset.set_password(mailed_code(name, since), "a-password"))
  (signed_in(name), id_of(admin, name))
}

// Returns a volunteer who has accepted an invitation.
pub fn joined(name: Str) -> TestClient { invited(name).0 }

pub fn id_of(staff: TestClient, name: Str) -> Text {
  everyone = staff.send(Server.people.list())
  copy (everyone.first_where(it => it.email == "{name.lower_ascii()}@example.com")
    else panic("not listed")).id
}

// Returns the code at the end of the link that starts the newest mail to them.
pub fn mailed_code(name: Str, since: Checkpoint) -> Text {
  to_them: Text = "MAIL {name.lower_ascii()}@example.com"
  expect becomes_true(20s, () => not since.outgoing_calls(to_them).is_empty())
  line = copy last_as_reply(since.outgoing_calls(to_them)).body.lines()[0]
  Text(line.cut('#').1 else panic("that isn't a link"))
}

// ## A coordinator

pub fn set_policy(
  coordinator: TestClient,
  time_zone: Str,
  periods: TrustPeriods = TrustPeriods {},
) {
  TrustPeriods { hours, address, phone } = periods
  was = coordinator.send(Server.policy.get())
  _ = coordinator.send(Server.policy.set(Edit.of(was, Policy {
    hours,
    address,
    phone,
    time_zone: Text(time_zone),
  })))
}

// Returns the id of the neighborhood that has this name, after adding it if there's none.
pub fn neighborhood_id(coordinator: TestClient, name: Str) -> Text {
  known = coordinator.send(Server.neighborhoods.list())
  known.first_where(it => it.name == name)?.id else coordinator.send(Server.neighborhoods.add(name))
}

// Lists a pantry, and returns its id. Unless it's given other hours, it opens on Monday mornings.
pub fn add_pantry(
  coordinator: TestClient,
  name: PantryName,
  neighborhood: Str,
  hours: Hours = [opening(:monday, "09:00", "12:00")],
  address: Address = "12 Mill St",
  phone: Phone = "555-0100",
  visitor_note: VisitorNote = "",
) -> Text {
  profile = Profile {
    name,
    neighborhood_id: neighborhood_id(coordinator, neighborhood),
    visitor_note,
  }

  coordinator.send(Server.pantries.add(profile, address, phone, hours))
}

// ## A volunteer

// Returns a detail as it would appear on this volunteer's screen now.
pub fn look(volunteer: TestClient, id: Str, detail: Detail) -> Seen<SeenDetail> {
  Seen.of(volunteer.send(Server.call_sheet.get(id)).details[Int(detail)].seen)
}

pub fn confirm_details(volunteer: TestClient, id: Str, details: [Detail] = Detail.all) {
  for detail in details {
    volunteer.send(Server.call_sheet.confirm(look(volunteer, id, detail)))
  }
}

pub fn correct_detail(volunteer: TestClient, id: Str, value: Value) {
  _ = volunteer.send(Server.call_sheet.correct(look(volunteer, id, value.detail()), value))
}

pub fn doubt_detail(volunteer: TestClient, id: Str, detail: Detail) {
  _ = volunteer.send(Server.call_sheet.doubt(look(volunteer, id, detail)))
}

pub fn add_special(volunteer: TestClient, id: Str, special: SpecialDate) {
  _ = volunteer.send(Server.call_sheet.add_special_date(look(volunteer, id, :hours), special))
}

pub fn remove_special(volunteer: TestClient, id: Str, special: SpecialDate) {
  _ = volunteer.send(Server.call_sheet.remove_special_date(look(volunteer, id, :hours), special))
}

// ## The server's clock and disk

// Waits until that time in UTC.
pub fn wait_until(month_and_day: Str, clock: Str) {
  wait(on(month_and_day).at(at(clock)) - Clock.now())
}

pub type Files = Map<Text, List<u8>>

pub fn copy_the_data() -> Files {
  kill()
  files = main_host().edit_disk(disk => copy disk.files)
  start([])
  files
}

pub fn restore(files: Files) {
  kill()
  main_host().edit_disk(disk => { disk.files = copy files })
  start([])
}
