// The example in README.md, step by step. If this has to change, so does that.
import test_tabs { css, open_tab }
import server/scenarios
import ./main { play }
import ./screens { sign_in_by_form }

test "from a first start, an admin lists and confirms a pantry, and a visitor finds it"
    with scenarios, test_tabs {
  play(() => {
    tab = open_tab("/")
    expect tab.is_visible("No pantries")
    tab.click("Volunteer sign-in")
    sign_in_by_form(tab, "admin", "a-password")

    tab.click("Settings")
    tab.type("Time zone", "Chicago")
    tab.click("America/Chicago")
    tab.click("Save")

    tab.click("Coverage")
    tab.type("New neighborhood", "Riverside")
    tab.click("Add")

    tab.click("Pantries")
    tab.click("List a pantry")
    tab.type("Name", "Grace")
    tab.type("Neighborhood", "Riverside")
    tab.type("Address, with its town", "12 Mill St")
    tab.type("Phone", "555-0100")
    tab.type("Day 1", "Thursday")
    tab.type("Opens 1", "09:00")
    tab.type("Closes 1", "12:00")
    tab.click("List this pantry")
    expect tab.screen().contains("Visitors can't see this pantry")

    for detail in ["hours", "address", "phone number"] { tab.click("Confirm the {detail}") }
    expect tab.is_visible("Visitors can see this pantry.")

    visitor = open_tab("/", browser: "private window")
    visitor.type("Neighborhood", "Riverside")
    visitor.click("Thursday")
    expect visitor.texts(css("h2, .listing h3"))
      == ["1 pantry in Riverside with Thursday hours", "Grace"]
    expect visitor.texts(css(".line :is(li, a, p)")) == [
      "Thursdays 9:00 AM – 12:00 PM",
      "Confirmed today",
      "12 Mill St",
      "Confirmed today",
      "555-0100",
      "Confirmed today",
    ]
  })
}
