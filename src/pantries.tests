import test_tabs { css, open_tab }
import server/scenarios { wait }
import ../share/freshness { TrustPeriods }
import ./call_sheet
import ./main { play }
import ./pantry { PantryName }
import ./steps { add_pantry, confirm_details, joined, look, neighborhood_id, set_policy, signed_in }

with scenarios

test "a new pantry is hidden, with nothing confirmed" {
  play(() => {
    id = add_pantry(signed_in("admin"), "Grace Pantry", "Riverside")
    expect joined("ann").send(Server.pantries.list()) == [
      PantrySummary {
        id,
        name: "Grace Pantry",
        neighborhood: "Riverside",
        visibility: :hidden,
        hours: :unconfirmed,
        address: :unconfirmed,
        phone: :unconfirmed,
      },
    ]
  })
}

test "two pantries can only share a name if they're in different neighborhoods" {
  play(() => {
    admin = signed_in("admin")
    (_, second) = (add_pantry(admin, "Grace", "Riverside"), add_pantry(admin, "Grace", "Hilltop"))
    taken = "That neighborhood already has a pantry called Grace."
    expect add_pantry(admin, "grace ", "Riverside") fails e and e.message == taken

    was = admin.send(Server.pantries.get(second)).profile
    moved = Profile { ..was, neighborhood_id: neighborhood_id(admin, "Riverside") }
    expect admin.send(Server.pantries.set_profile(second, Edit.of(was, moved))) fails e
      and e.message == taken
  })
}

test "a pantry can't be listed twice by typing a space twice, or a phone's curly apostrophe" {
  again = each<PantryName>("St.  Mary's", "St. Mary’s")
  play(() => {
    admin = signed_in("admin")
    _ = add_pantry(admin, "St. Mary's", "Riverside")
    expect add_pantry(admin, again, "Riverside") fails e
      and e.message == "That neighborhood already has a pantry called St. Mary's."
  })
}

test "a profile isn't saved over a newer one, or in a neighborhood that doesn't exist" {
  play(() => {
    admin = signed_in("admin")
    id = add_pantry(admin, "Grace", "Riverside")
    was = admin.send(Server.pantries.get(id)).profile
    nowhere = Edit.of(was, Profile { ..was, neighborhood_id: "nowhere" })
    expect admin.send(Server.pantries.set_profile(id, nowhere)) fails e and e.kind is :invalid

    renaming = Server.pantries.set_profile(id, Edit.of(was, Profile { ..was, name: "Hope" }))
    _ = admin.send(renaming)
    expect admin.send(renaming) fails e and e.code == "changed_elsewhere"
  })
}

test "a pantry that's put back is hidden until its hours are confirmed afresh" with test_tabs {
  play(() => {
    (admin, ann) = (signed_in("admin"), joined("ann"))
    set_policy(admin, "UTC")
    id = add_pantry(admin, "Grace", "Riverside")
    confirm_details(ann, id)
    (seen, before) = (look(ann, id, :hours), ann.send(Server.call_sheet.get(id)))
    admin.send(Server.pantries.set_retired(id, true))
    wait(24h * 14 + 30m)
    admin.send(Server.pantries.set_retired(id, false))

    visitor = open_tab("/")
    expect visitor.is_visible("No pantries")
    after = ann.send(Server.call_sheet.get(id))
    expect after.history[0].name == "Admin" and after.history[0].event == :doubted(:hours)
    expect after.history[1..] == before.history and after.details[1..] == before.details[1..]
    expect ann.send(Server.call_sheet.confirm(seen)) fails e and e.code == "changed_elsewhere"

    confirm_details(ann, id, [:hours])
    confirmed = ann.send(Server.call_sheet.get(id))
    admin.send(Server.pantries.set_retired(id, false))
    expect ann.send(Server.call_sheet.get(id)) == confirmed
    visitor.reload()
    expect visitor.texts(css(".door")) == ["Open now, until 12:00 PM"]
  })
}

test "a longer trust period doesn't revive hours that had expired when their pantry was put back" {
  play(() => {
    admin = signed_in("admin")
    id = add_pantry(admin, "Grace", "Riverside")
    confirm_details(admin, id)
    admin.send(Server.pantries.set_retired(id, true))
    set_policy(admin, "UTC", TrustPeriods { hours: 1 })
    wait(48h)
    admin.send(Server.pantries.set_retired(id, false))
    set_policy(admin, "UTC")
    expect admin.send(Server.pantries.list())[0].visibility is :hidden
  })
}
