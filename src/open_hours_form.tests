// A volunteer has the hours' form open while someone else changes the hours.
import test_tabs { BrowserTab, css }
import server/scenarios { TestClient, wait }
import ../share/hours { Hours, opening }
import ../share/special_dates { closing }
import ./account { joined }
import ./call_sheet { add_special, look }
import ./main { play }
import ./town { OnePantry, only_grace }

with scenarios, test_tabs

const cleared = "The hours changed, so your typing was cleared. This form now has the new hours."

fn correct_hours(volunteer: TestClient, id: Str, hours: Hours) {
  _ = volunteer.send(Server.call_sheet.correct(look(volunteer, id, :hours), :hours(hours)))
}

fn see_the_change(tab: BrowserTab) {
  wait(5s)
  tab.click("I've seen the change to the hours")
  wait(1s)
}

fn form_rows(tab: BrowserTab) -> List<Text> {
  List.filled_by(tab.count(css(".opening")), index => {
    ["Day", "Opens", "Closes"].map(label => tab.value("{label} {index + 1}")).join(" ")
  })
}

test "a form starts again from someone else's correction, and says that its typing was cleared" {
  play(() => {
    (OnePantry { ann, grace, .. }, bo) = (only_grace(), joined("bo"))
    tab = ann.open_tab("/pantries/{grace}")
    tab.click("Change the hours")
    correct_hours(bo, grace, [
      opening(:monday, "14:00", "16:00"),
      opening(:thursday, "09:00", "12:00"),
    ])
    tab.type("Closes 2", "13:00")
    see_the_change(tab)
    expect form_rows(tab) == ["monday 14:00 16:00", "thursday 09:00 12:00"]
    expect tab.is_visible(cleared)

    tab.type("Closes 2", "13:00")
    tab.click("Save and confirm")
    expect tab.texts(css(".value li"))
      == ["Mondays 2:00 PM – 4:00 PM", "Thursdays 9:00 AM – 1:00 PM"]
    expect not tab.is_visible(cleared)
  })
}

test "a form that has no typing takes the new rows, and says nothing of typing" {
  play(() => {
    (OnePantry { ann, grace, .. }, bo) = (only_grace(), joined("bo"))
    tab = ann.open_tab("/pantries/{grace}")
    tab.click("Change the hours")
    correct_hours(bo, grace, [opening(:friday, "09:00", "12:00")])
    see_the_change(tab)
    expect form_rows(tab) == ["friday 09:00 12:00"] and not tab.is_visible(cleared)
    tab.click("Save and confirm")
    expect tab.texts(css(".value li")) == ["Fridays 9:00 AM – 12:00 PM"]
  })
}

test "a form keeps its typing after someone else's special date" {
  play(() => {
    (OnePantry { ann, grace, .. }, bo) = (only_grace(), joined("bo"))
    tab = ann.open_tab("/pantries/{grace}")
    tab.click("Change the hours")
    tab.type("Closes 2", "13:00")
    add_special(bo, grace, closing("03-08", "03-08"))
    see_the_change(tab)
    expect tab.value("Closes 2") == "13:00" and not tab.is_visible(cleared)
    tab.click("Save and confirm")
    expect tab.texts(css(".value li"))
      == ["Mondays 9:00 AM – 12:00 PM", "Thursdays 9:00 AM – 1:00 PM"]
    expect tab.texts(css(".special-dates li > span")) == ["Closed Mar 8"]
  })
}
