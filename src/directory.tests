import server/scenarios { anonymous, wait }
import ../share/details { Detail }
import ../share/freshness { TrustPeriods }
import ../share/sample_dates { at, on, opening }
import ./main { play }
import ./pantries
import ./steps { add_pantry, confirm_details, doubt_detail, neighborhood_id, set_policy, signed_in }

with scenarios

fn everything() -> Found { anonymous().send(Server.directory.search(none, none)) }

test "a pantry is shown once its hours and address are confirmed, until it's taken off" {
  play(() => {
    admin = signed_in("admin")
    id = add_pantry(admin, "Grace", "Riverside")
    confirm_details(admin, id, [:hours, :phone])
    expect everything() == Found { listings: [], hidden_count: 1 }
    confirm_details(admin, id, [:address])
    expect everything().listings.size == 1 and everything().hidden_count == 0
    admin.send(Server.pantries.set_retired(id, true))
    expect everything() == Found { listings: [], hidden_count: 0 }
  })
}

test "a pantry that's open disappears at its hours' deadline, though the rest is fresh" {
  play(() => {
    admin = signed_in("admin")
    set_policy(admin, "UTC", TrustPeriods { hours: 7 })
    id = add_pantry(admin, "Grace", "Riverside")
    wait(1h)
    confirm_details(admin, id)
    wait(24h * 7 - 1m)
    confirm_details(admin, id, [:address, :phone])
    expect everything().listings[0].status?.door == :open(at("12:00"))
    wait(1m)
    calendar = Calendar { time_zone: "UTC", today: on("03-08") }
    expect everything() == Found { calendar, listings: [], hidden_count: 1 }
  })
}

test "a shorter trust period applies at once, and a lapsed phone number is only left off" {
  play(() => {
    admin = signed_in("admin")
    confirm_details(admin, add_pantry(admin, "Grace", "Riverside"))
    wait(24h * 3)
    expect everything().listings[0].phone?.value == "555-0100"
    set_policy(admin, "UTC", TrustPeriods { phone: 3 })
    expect everything().listings[0].phone is none
    set_policy(admin, "UTC", TrustPeriods { address: 3 })
    expect everything().listings.is_empty()
  })
}

test "a doubtful detail hides a pantry until it's confirmed again" {
  play(() => {
    admin = signed_in("admin")
    (id, detail) = (add_pantry(admin, "Grace", "Riverside"), each<Detail>(:hours, :address))
    confirm_details(admin, id)
    doubt_detail(admin, id, detail)
    expect everything().listings.is_empty()
    confirm_details(admin, id, [detail])
    expect everything().listings.size == 1
  })
}

// A scene starts on Monday at 09:00 UTC, which is Sunday at 23:00 in Honolulu.
test "whether a pantry is open goes by its own time zone, and isn't guessed" {
  play(() => {
    admin = signed_in("admin")
    confirm_details(admin, add_pantry(admin, "Grace", "Riverside"))
    expect everything().listings[0].status is none

    set_policy(admin, "Pacific/Honolulu")
    status = everything().listings[0].status else never
    expect status.door is :opens(session, 1) and session.opens == at("09:00")
    expect "{status.good_until}" == "2027-03-01T10:00:00.000Z"
  })
}

test "word that a pantry opens later today is only good until it does" {
  play(() => {
    admin = signed_in("admin")
    confirm_details(admin, add_pantry(admin, "Grace", "Riverside"))
    set_policy(admin, "America/Chicago")
    status = everything().listings[0].status else never
    expect status.door is :opens(_, 0) and "{status.good_until}" == "2027-03-01T15:00:00.000Z"
  })
}

fn names_found(neighborhood: Text?, day: Weekday?) -> List<Text> {
  anonymous().send(Server.directory.search(neighborhood, day)).listings.map(it => it.name)
}

test "a search keeps to its neighborhood and weekday, with the soonest to open first" {
  play(() => {
    admin = signed_in("admin")
    set_policy(admin, "UTC")
    (monday, friday) = (opening(:monday, "09:00", "12:00"), opening(:friday, "15:00", "17:00"))
    for id in [
      add_pantry(admin, "Abbey", "Riverside", [opening(:friday, "08:00", "10:00", :second)]),
      add_pantry(admin, "Bethel", "Hilltop", [opening(:friday, "09:00", "11:00")]),
      add_pantry(admin, "Canal", "Riverside", [monday, friday]),
      add_pantry(admin, "Depot", "Riverside", [opening(:monday, "13:00", "14:00")]),
    ] {
      confirm_details(admin, id)
    }

    riverside = neighborhood_id(admin, "Riverside")
    expect names_found(none, none) == ["Canal", "Depot", "Bethel", "Abbey"]
    expect names_found(none, :friday) == ["Bethel", "Canal", "Abbey"]
    expect names_found(riverside, :friday) == ["Canal", "Abbey"]
    expect names_found(riverside, :sunday).is_empty()
  })
}
