// `State.rules` can't tell what was on a volunteer's screen, so each route that confirms a detail
// has to check that itself. This finds every route that the server has, including any that's added
// later, and sends it only what a volunteer saw.
import server/scenarios { Reply, TestClient, served_routes, wait }
import ../share/details { Detail }
import ../share/sample_dates { closing }
import ./call_sheet
import ./callers
import ./main { play }
import ./samples { sample_correction }
import ./steps {
  add_pantry, add_special, confirm_details, correct_detail, invited, joined, set_policy,
}

with scenarios

// These aren't tried. If a new route has other parameters, add those to `arguments_from`, and only
// list it here if it can't confirm a detail.
const about_other_things: List<Text> = [
  "account/change_password",
  "account/join",
  "account/set_name",
  "account/sign_in",
  "neighborhoods/add",
  "neighborhoods/remove",
  "neighborhoods/rename",
  "pantries/add",
  "pantries/set_profile",
  "people/invite",
  "people/set_disabled",
  "people/set_role",
  "policy/effect_of",
  "policy/set",
  "reset/send_link",
  "reset/set_password",
  "sign_out",
]

// What a volunteer who is looking at this call sheet can send, as JSON, by the name of the
// parameter.
fn arguments_from(sheet: Reply, detail: Detail) -> Map<Text, Text> {
  shown = "details.{Int(detail)}"
  arguments: List<(Text, Text)> = [
    ("id", sheet.json_at("{shown}.seen.pantry_id")),
    ("pantry_id", sheet.json_at("{shown}.seen.pantry_id")),
    ("detail", sheet.json_at("{shown}.seen.detail")),
    ("seen", sheet.json_at("{shown}.seen")),
    ("value", sheet.json_at("{shown}.value")),
    ("note", `"They say that nothing has changed."`),
    ("is_retired", "false"),
    ("special", sheet.json_at("special_dates.0")),
  ]

  Map.of(arguments, it => it)
}

// Calls the route again and again, each time adding the argument that it says is needed. Returns
// false if it wants one that isn't there.
fn call_with(volunteer: TestClient, route: Str, arguments: Map<Text, Text>) -> Bool {
  var given = List<Text>()
  loop {
    reply = volunteer.with_header("idempotency-key", "{Random.below(1 << 50)}")
      .post(route, "\{{given.join(",")}}")
    if reply.status() != 400 or not reply.contains(`"field":`) { return true }
    name = reply.text_at("field")
    if not reply.contains("{name}: is needed") { return false }
    given.push("\"{name}\":{arguments.get(name) else return false}")
  }
}

// Returns the routes by which Ann confirms a detail, with or without Bo's correcting it after she
// has seen it. She's an admin, so that no route refuses her for her role.
fn routes_that_confirm(detail: Detail, is_corrected: Bool) -> List<Text> {
  (ann, bo) = (invited("ann", :admin).0, joined("bo"))
  set_policy(ann, "UTC")
  var confirming = List<Text>(), untried = List<Text>()
  for number, (method, path) in served_routes() {
    route = path.strip_prefix("/_calls/") else path
    if method == "GET" or about_other_things.has(route) { continue }
    id = add_pantry(ann, "Pantry {number}", "Riverside")
    confirm_details(bo, id)
    add_special(bo, id, closing("03-08", "03-08"))
    ann.send(Server.callers.start(id))
    arguments = arguments_from(ann.post_call(Server.call_sheet.get(id)), detail)
    if is_corrected { correct_detail(bo, id, sample_correction(detail)) }

    was = bo.send(Server.call_sheet.get(id)).details[Int(detail)].trust.confirmed_at

    wait(1s)
    if not call_with(ann, path, arguments) { untried.push(route) }
    now = bo.send(Server.call_sheet.get(id)).details[Int(detail)].trust.confirmed_at
    if now is not none and now != was { confirming.push(route) }
  }

  expect untried == []
  confirming
}

test "no route confirms a detail that someone else has corrected since it was seen" {
  set_time_limit(5m)
  detail = each(Detail.all)
  play(() => { expect routes_that_confirm(detail, true) == [] })
}

// Without this, the test above would pass if its calls never got through.
test "the same calls do confirm one that hasn't changed" {
  set_time_limit(5m)
  detail = each(Detail.all)
  play(() => {
    expect routes_that_confirm(detail, false) == ["call_sheet/confirm", "call_sheet/correct"]
  })
}
