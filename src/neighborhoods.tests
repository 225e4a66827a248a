import test_tabs { css }
import server/scenarios { anonymous }
import ./main { play }
import ./steps { add_pantry, joined, signed_in }
import ./town { sample_town }

with scenarios

test "a coordinator adds neighborhoods, but not the same one twice" with test_tabs {
  play(() => {
    tab = signed_in("admin").open_tab("/neighborhoods")
    for name in ["Riverside", "eastgate", " RIVERSIDE"] {
      tab.type("New neighborhood", name)
      tab.click("Add")
    }

    expect tab.is_visible("There's already a neighborhood called Riverside.")
    expect tab.texts(css("tbody td:first-child")) == ["eastgate", "Riverside"]
  })
}

test "neither a volunteer nor a visitor can add a neighborhood" {
  play(() => {
    adding = Server.neighborhoods.add("Riverside")
    expect joined("ann").send(adding) fails e and e.kind is :forbidden
    expect anonymous().send(adding) fails e and e.kind is :signed_out
  })
}

test "coverage counts only the pantries that visitors can see, day by day" with test_tabs {
  play(() => {
    tab = sample_town().admin.open_tab("/neighborhoods")
    expect tab.texts(css("tbody td")).chunks(5).map(cells => cells[..4].join(", ")) == [
      "Hilltop, 1, 0, Mon 0 Tue 0 Wed 1 Thu 0 Fri 0 Sat 1 Sun 0",
      "Old Town, 0, 1, Mon 0 Tue 0 Wed 0 Thu 0 Fri 0 Sat 0 Sun 0",
      "Riverside, 2, 1, Mon 1 Tue 1 Wed 0 Thu 0 Fri 1 Sat 0 Sun 0",
    ]
  })
}

test "a coordinator renames a neighborhood, and removes one that's empty" with test_tabs {
  play(() => {
    town = sample_town()
    _ = town.admin.send(Server.neighborhoods.add("Docks"))
    tab = town.admin.open_tab("/neighborhoods")
    expect not tab.is_visible("Remove Hilltop")
    tab.click("Rename Hilltop")
    tab.type("Name", "Riverside")
    tab.click("Save")
    expect tab.is_visible("There's already a neighborhood called Riverside.")
    tab.type("Name", "The Heights")
    tab.click("Save")
    tab.click("Remove Docks")
    tab.click("Remove")
    expect tab.texts(css("tbody td:first-child")) == ["Old Town", "Riverside", "The Heights"]
  })
}

test "a neighborhood that has just been given a pantry isn't removed" {
  play(() => {
    admin = signed_in("admin")
    _ = admin.send(Server.neighborhoods.add("Docks"))
    seen = Seen.of(admin.send(Server.neighborhoods.list())[0])
    _ = add_pantry(admin, "Grace", "Docks")
    expect admin.send(Server.neighborhoods.remove(seen)) fails e
      and e.message == "Docks has pantries. Move them to another neighborhood first."
  })
}
