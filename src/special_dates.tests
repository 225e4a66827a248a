// What the server accepts and refuses when a volunteer adds or removes a special date.
import calls { Edit }
import tasks
import server/scenarios { TestClient, anonymous, kill, start }
import ../share/sample_dates { closing, one_off, opening }
import ../share/special_dates { SpecialDate }
import ./call_sheet { Event, SeenDetail }
import ./main { play }
import ./pantries
import ./policy { Policy }
import ./reports
import ./steps {
  add_special, confirm_details, correct_detail, doubt_detail, joined, look, remove_special,
  set_policy, wait_until,
}
import ./town { OnePantry, only_grace }

with scenarios

fn listed(volunteer: TestClient, id: Str) -> List<SpecialDate> {
  volunteer.send(Server.call_sheet.get(id)).special_dates
}

// Returns the message, having checked that nothing was saved.
fn refusal(volunteer: TestClient, id: Str, special: SpecialDate) -> Text {
  before = volunteer.send(Server.call_sheet.get(id))
  add_special(volunteer, id, special) catch e {
    expect volunteer.send(Server.call_sheet.get(id)) == before
    return e.message
  }

  "It was accepted."
}

test "a special date is refused if it's over, too far off, a repeat or the 21st" {
  play(() => {
    OnePantry { ann, grace, .. } = only_grace()
    expect refusal(ann, grace, each(closing("02-22", "02-28"), one_off("02-28", "09:00", "10:00")))
      == "That special date is already over."
    expect refusal(ann, grace, each(closing("08-01", "08-29"), one_off("08-29", "09:00", "10:00")))
      == "A special date has to end within 180 days of today."

    add_special(ann, grace, closing("02-22", "03-01"))
    add_special(ann, grace, closing("08-01", "08-28", "Summer"))
    expect refusal(ann, grace, closing("08-01", "08-28", "Repairs"))
      == "That special date is already on the list."

    for day in 10..28 { add_special(ann, grace, closing("03-{day}", "03-{day}")) }
    expect refusal(ann, grace, closing("03-30", "03-30"))
      == "A pantry can have 20 special dates. Remove one first."
    wait_until("03-02", "00:00")
    add_special(ann, grace, closing("03-30", "03-30"))
    expect listed(ann, grace).size == 20
  })
}

test "one that ends before it starts, or has too long a reason, is refused as it's read" {
  (special, message) = each<(Text, Text)>(
    (`{"closing":{"first":"2027-03-09","last":"2027-03-08"}}`, "can't be before the first"),
    (`{"one_off":{"date":"2027-03-09","opens":"10:00","closes":"10:00"}}`, "has to be after"),
    (
      `{"closing":{"first":"2027-03-08","last":"2027-03-08","reason":"` + "é".repeat(81) + `"}}`,
      "80 characters",
    ),
  )

  play(() => {
    OnePantry { ann, grace, .. } = only_grace()
    seen = ann.post_call(Server.call_sheet.get(grace)).json_at("details.0.seen")
    reply = ann.with_header("idempotency-key", "only-try")
      .post("/_calls/call_sheet/add_special_date", "\{\"seen\":{seen},\"special\":{special}}")
    expect reply.status() == 400 and reply.contains(message)
    expect listed(ann, grace).is_empty()
  })
}

test "a visitor can't add or remove one, and nor can a volunteer who has only seen the address" {
  play(() => {
    OnePantry { ann, grace, .. } = only_grace()
    (saved, other) = (closing("03-08", "03-08"), closing("03-09", "03-09"))
    add_special(ann, grace, saved)
    hours = look(ann, grace, :hours)

    // This has the hours' revision, so that only its detail is wrong.
    address = calls.Seen.of(SeenDetail { ..hours.value, detail: :address })

    expect anonymous().send(Server.call_sheet.add_special_date(hours, other)) fails e
      and e.kind is :signed_out
    expect anonymous().send(Server.call_sheet.remove_special_date(hours, saved)) fails e
      and e.kind is :signed_out
    expect ann.post_call(Server.call_sheet.add_special_date(address, other)).status() == 400
    expect ann.post_call(Server.call_sheet.remove_special_date(address, saved)).status() == 400
    expect listed(ann, grace) == [saved]
  })
}

test "each is a change to the hours that confirms nothing and answers no report" {
  play(() => {
    (OnePantry { ann, grace, .. }, bo) = (only_grace(), joined("bo"))
    wait_until("03-25", "10:00")
    anonymous().send(Server.reports.add(grace, :hours))
    (was, address) = (ann.send(Server.call_sheet.get(grace)).details[0], look(ann, grace, :address))
    shut = closing("03-29", "03-29")
    changes: List<Event> = [
      :added(shut),
      :removed(shut),
      :added(one_off("03-31", "08:00", "17:00")),
    ]
    for change in changes {
      hours = look(ann, grace, :hours)
      if change is :added(special) {
        add_special(bo, grace, special)
      } else {
        remove_special(bo, grace, shut)
      }

      for reply in [
        ann.post_call(Server.call_sheet.confirm(hours)),
        ann.post_call(Server.call_sheet.add_special_date(hours, closing("04-01", "04-01"))),
        ann.post_call(Server.call_sheet.remove_special_date(hours, shut)),
      ] {
        expect reply.contains("Someone else has changed the hours")
      }

      ann.send(Server.call_sheet.confirm(address))
    }

    sheet = ann.send(Server.call_sheet.get(grace))
    expect sheet.history.reversed().filter(it => it.name == "bo").map(it => it.event) == changes
    expect sheet.details[0].trust == was.trust and was.trust.freshness is :aging
    expect sheet.details[0].is_reported and sheet.details[0].checked_by == "ann"
  })
}

test "they stay through every other change and a restart, and leave by themselves when they're over" {
  play(() => {
    OnePantry { admin, ann, grace } = only_grace()
    shut = closing("03-09", "03-09")
    add_special(ann, grace, shut)
    confirm_details(ann, grace)
    doubt_detail(ann, grace, :hours)
    correct_detail(ann, grace, :hours([opening(:friday, "09:00", "10:00")]))

    admin.send(Server.pantries.set_retired(grace, true))
    is_off = "Grace has been taken off the directory."
    expect refusal(ann, grace, closing("03-10", "03-10")) == is_off
    expect remove_special(ann, grace, shut) fails e and e.message == is_off
    admin.send(Server.pantries.set_retired(grace, false))
    kill()
    start([])

    wait_until("03-09", "23:59")
    before = ann.send(Server.call_sheet.get(grace))
    expect before.special_dates == [shut]
    wait_until("03-10", "00:00")
    after = ann.send(Server.call_sheet.get(grace))
    expect after.special_dates.is_empty()
    expect after.history == before.history and after.details == before.details
  })
}

test "they go by the pantries' time zone, and there are none without one" {
  play(() => {
    OnePantry { admin, ann, grace } = only_grace()
    sunday = closing("02-28", "02-28")
    set_policy(admin, "Pacific/Honolulu")
    add_special(ann, grace, sunday)

    was = admin.send(Server.policy.get())
    _ = admin.send(Server.policy.set(Edit.of(was, Policy { ..was, time_zone: none })))
    expect listed(ann, grace).is_empty()
    expect refusal(ann, grace, closing("03-08", "03-08"))
      == "A coordinator has to choose a time zone first."
    set_policy(admin, "Pacific/Honolulu")
    expect listed(ann, grace) == [sunday]
  })
}

test "of volunteers who add and remove special dates at once, just one succeeds" {
  play(() => {
    OnePantry { ann, grace, .. } = only_grace()
    specials = [
      closing("03-08", "03-08"), closing("03-09", "03-09"), one_off("03-10", "09:00", "10:00"),
    ]
    add_special(ann, grace, specials[0])
    (seen, team) = (look(ann, grace, :hours), ["bo", "cy", "di"].map(name => joined(name)))
    replies = simulate(only: [], () => tasks.map_index(team.size, i => {
      if i == 0 {
        team[i].post_call(Server.call_sheet.remove_special_date(seen, specials[i]))
      } else {
        team[i].post_call(Server.call_sheet.add_special_date(seen, specials[i]))
      }
    }))

    expect replies.count(reply => reply.status() == 200) == 1
    winner = replies.find_where(reply => reply.status() == 200) else never
    expect listed(ann, grace)
      == specials.filter(it => winner > 0 and (it == specials[0] or it == specials[winner]))
  })
}
