import test_tabs { css }
import server/scenarios { anonymous }
import ./account { joined, signed_in }
import ./main { play }

with scenarios

test "a coordinator adds neighborhoods, but not the same one twice" with test_tabs {
  play(() => {
    tab = signed_in("admin").open_tab("/neighborhoods")
    for name in ["Riverside", "eastgate", " RIVERSIDE"] {
      tab.type("New neighborhood", name)
      tab.click("Add")
    }

    expect tab.is_visible("There's already a neighborhood called Riverside.")
    expect tab.texts(css("main li")) == ["eastgate", "Riverside"]
  })
}

test "neither a volunteer nor a visitor can add a neighborhood" {
  play(() => {
    adding = Server.neighborhoods.add("Riverside")
    expect joined("ann").send(adding) fails e and e.kind is :forbidden
    expect anonymous().send(adding) fails e and e.kind is :signed_out
  })
}
