import test_tabs { css, open_tab }
import server/scenarios
import ./call_sheet
import ./main { play }
import ./pantries
import ./steps { add_pantry, confirm_details, signed_in }
import ./town { sample_town }

with scenarios, test_tabs

test "the table has the state of each pantry's details" {
  play(() => {
    town = sample_town()
    town.admin.send(Server.pantries.set_retired(town.canal, true))
    tab = town.ann.open_tab("/pantries")
    expect tab.is_visible("2 shown to visitors, and 2 hidden")
    expect tab.texts(css("tbody td")).chunks(6).map(cells => cells.join(", ")) == [
      "Bethel Church, Hilltop, Shown, Aging, Fresh, Fresh",
      "Canal Street, Riverside, Taken off, Fresh, Fresh, Fresh",
      "Corner Cupboard, Old Town, Hidden, Unconfirmed, Unconfirmed, Unconfirmed",
      "Grace Kitchen, Riverside, Shown, Aging, Fresh, Doubtful",
      "Mill Road, Riverside, Hidden, Doubtful, Fresh, Fresh",
    ]
  })
}

test "a coordinator lists a pantry, after a slip, and lands on its call sheet" {
  play(() => {
    admin = signed_in("admin")
    tab = admin.open_tab("/pantries")
    tab.click("List a pantry")
    expect tab.is_visible("add a neighborhood")

    _ = add_pantry(admin, "Grace", "Riverside")
    tab.reload()
    tab.type("Name", "grace")
    tab.type("Neighborhood", "Riverside")
    tab.type("Address, with its town", "3 Dock Rd")
    tab.type("Phone", "555-0171")
    tab.type("Day 1", "Saturday")
    tab.type("Opens 1", "08:30")
    tab.type("Closes 1", "11:00")
    tab.click("List this pantry")
    expect tab.is_visible("That neighborhood already has a pantry called Grace.")

    tab.type("Name", "Dockside")
    tab.click("List this pantry")
    expect tab.texts(css("h1")) == ["Dockside"]
    expect tab.texts(css(".value")) == ["Saturdays 8:30 AM – 11:00 AM", "3 Dock Rd", "555-0171"]
  })
}

test "a coordinator moves a pantry, which refreshes nothing, and then takes it off and puts it back" {
  play(() => {
    town = sample_town()
    tab = town.admin.open_tab("/pantries/{town.bethel}")
    tab.click("Edit")
    tab.type("Neighborhood", "Old Town")
    tab.type("Note for visitors", "Now with fresh fruit.")
    tab.click("Save")
    expect tab.is_visible("Old Town")
      and tab.texts(css(".freshness")) == ["Aging", "Fresh", "Fresh"]
    visitor = open_tab("/", browser: "visitor")
    expect visitor.is_visible("Now with fresh fruit.")

    tab.click("Edit")
    tab.click("Take it off the directory")
    tab.click("Take it off")
    visitor.reload()
    expect not visitor.is_visible("Bethel Church")
    tab.click("Put it back")
    expect tab.is_visible(
      "Bethel Church is back. Its hours are marked as doubtful, so visitors won't see it until someone confirms or corrects them."
    )
    visitor.reload()
    expect not visitor.is_visible("Bethel Church")
    confirm_details(town.ann, town.bethel, [:hours])
    visitor.reload()
    expect visitor.is_visible("Bethel Church")
  })
}

test "hours that nobody had confirmed aren't said to be doubtful when their pantry is put back" {
  play(() => {
    town = sample_town()
    town.admin.send(Server.pantries.set_retired(town.corner, true))
    tab = town.admin.open_tab("/pantries/{town.corner}/edit")
    tab.click("Put it back")
    expect tab.is_visible("Corner Cupboard is back.")
    expect town.ann.send(Server.call_sheet.get(town.corner)).history.is_empty()
  })
}

test "a volunteer is offered no coordinator's buttons, and is told why those screens are shut" {
  play(() => {
    town = sample_town()
    tab = town.ann.open_tab("/pantries")
    expect not tab.is_visible("List a pantry")
    tab.click("Mill Road")
    expect not tab.is_visible("Edit")
    tab.visit(each("/new-pantry", "/pantries/{town.mill}/edit", "/people"))
    expect tab.is_visible("That's only for coordinators.")
  })
}
