import tasks
import server/scenarios { TestClient, kill, start, wait }
import ../share/freshness { Freshness }
import ./main { play }
import ./pantries
import ./steps { add_pantry, confirm_details, correct_detail, joined, look, signed_in }

with scenarios

fn freshness_of(volunteer: TestClient, id: Str) -> List<Freshness> {
  volunteer.send(Server.call_sheet.get(id)).details.map(it => it.trust.freshness)
}

test "confirming the phone number doesn't refresh the hours, or another pantry's number" {
  play(() => {
    admin = signed_in("admin")
    (grace, hope) =
      (add_pantry(admin, "Grace", "Riverside"), add_pantry(admin, "Hope", "Riverside"))
    confirm_details(admin, grace, [:hours])
    wait(24h * 21)
    confirm_details(admin, grace, [:phone])
    expect freshness_of(admin, grace) == [:aging, :unconfirmed, :fresh]
    expect freshness_of(admin, hope) == [:unconfirmed, :unconfirmed, :unconfirmed]
  })
}

test "nothing is saved from a screen that's behind, even after a restart" {
  play(() => {
    (id, ann, bo) =
      (add_pantry(signed_in("admin"), "Grace", "Riverside"), joined("ann"), joined("bo"))
    (address, phone) = (look(ann, id, :address), look(ann, id, :phone))
    correct_detail(bo, id, :address("9 Elm St"))
    kill()
    start([])

    for reply in [
      ann.post_call(Server.call_sheet.confirm(address)),
      ann.post_call(Server.call_sheet.correct(address, :address("1 Oak St"))),
      ann.post_call(Server.call_sheet.doubt(address)),
    ] {
      expect reply.contains("Someone else has changed the address")
    }

    ann.send(Server.call_sheet.confirm(phone))

    sheet = ann.send(Server.call_sheet.get(id))
    expect sheet.details[1].value == :address("9 Elm St")
    expect sheet.details.map(it => it.checked_by else "") == ["", "bo", "ann"]
    expect sheet.history.map(it => it.event)
      == [:confirmed(:phone), :corrected(:address("12 Mill St"), :address("9 Elm St"))]
  })
}

test "of four volunteers who correct an address at once, just one succeeds" {
  play(() => {
    admin = signed_in("admin")
    id = add_pantry(admin, "Grace", "Riverside")
    (seen, team) = (look(admin, id, :address), ["ann", "bo", "cy", "di"].map(name => joined(name)))
    simulate(only: [], () => {
      replies = tasks.map_index(team.size, i => {
        team[i].post_call(Server.call_sheet.correct(seen, :address("{i} Elm St")))
      })

      expect replies.count(reply => reply.status() == 200) == 1
      winner = replies.find_where(reply => reply.status() == 200) else never
      expect admin.send(Server.call_sheet.get(id)).details[1].value == :address("{winner} Elm St")
    })
  })
}

test "a confirmation that races a change is either refused, or saved before it" {
  is_doubt = each(false, true)
  play(() => {
    (admin, ann) = (signed_in("admin"), joined("ann"))
    id = add_pantry(admin, "Grace", "Riverside")
    seen = look(ann, id, :address)
    changing = if is_doubt {
      Server.call_sheet.doubt(seen)
    } else {
      Server.call_sheet.correct(seen, :address("9 Elm St"))
    }

    replies = simulate(only: [], () => tasks.map_index(2, i => {
      if i == 0 {
        ann.post_call(Server.call_sheet.confirm(seen))
      } else {
        admin.post_call(changing)
      }
    }))

    sheet = admin.send(Server.call_sheet.get(id))
    is_refused = replies[0].contains("Someone else has changed the address")
    expect replies[1].status() == 200 and (is_refused or replies[0].status() == 200)
    expect sheet.history.map(it => it.name).join(", ")
      == if is_refused { "Admin" } else { "Admin, ann" }
    expect sheet.details[1].trust.freshness == if is_doubt { :doubtful } else { :fresh }
    expect sheet.details[1].value == :address(if is_doubt { "12 Mill St" } else { "9 Elm St" })
  })
}

test "a correction is saved once, even if the server crashes or its disk fails" {
  play(() => {
    admin = signed_in("admin")
    id = add_pantry(admin, "Grace", "Riverside")
    correcting = Server.call_sheet.correct(look(admin, id, :phone), :phone("555-0199"))
    same_call = admin.with_header("idempotency-key", "first-try")
    _ = simulate(() => same_call.post_call(correcting))
    _ = same_call.send(correcting)
    sheet = admin.send(Server.call_sheet.get(id))
    expect sheet.phone == "555-0199" and sheet.history.size == 1
  })
}

test "seeing one detail doesn't let a volunteer correct another" {
  play(() => {
    admin = signed_in("admin")
    phone = look(admin, add_pantry(admin, "Grace", "Riverside"), :phone)
    expect admin.send(Server.call_sheet.correct(phone, :address("9 Elm St"))) fails e
      and e.message == "That isn't a correction to the phone number."
  })
}

test "a pantry that has been taken off can't be confirmed" {
  play(() => {
    admin = signed_in("admin")
    id = add_pantry(admin, "Grace", "Riverside")
    admin.send(Server.pantries.set_retired(id, true))
    expect confirm_details(admin, id) fails e
      and e.message == "Grace has been taken off the directory."
  })
}
