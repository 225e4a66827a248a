// Special dates on the call sheet.
import test_tabs { css }
import server/scenarios { wait }
import ../share/sample_dates { closing, one_off }
import ./call_sheet
import ./main { play }
import ./pantries
import ./screens { enter_closing, special_dates_on }
import ./steps { add_pantry, add_special, signed_in }
import ./town { OnePantry, only_grace }

with scenarios, test_tabs

test "a volunteer adds and removes special dates, and none of that stops their next press" {
  play(() => {
    OnePantry { ann, grace, .. } = only_grace()
    tab = ann.open_tab("/pantries/{grace}")
    tab.click("Add one-off hours")
    expect tab.screen().contains("One-off hours replace the usual ones on that date.")
    tab.type("Date", "2027-03-06")
    tab.type("Opens", "10:00")
    tab.type("Closes", "11:00")
    tab.click("Add the special date")
    wait(1s)
    enter_closing(tab, "2027-03-05", "2027-03-07")
    tab.type("Reason, which visitors see (optional)", "Repairs")
    tab.click("Add the special date")
    expect special_dates_on(tab) == [
      "Closed Mar 5 to Mar 7: Repairs",
      "Mar 6 only: 10:00 AM – 11:00 AM Cancelled by a closing",
    ]

    wait(1s)
    tab.click("Remove Closed Mar 5 to Mar 7: Repairs")
    expect special_dates_on(tab) == ["Mar 6 only: 10:00 AM – 11:00 AM"]
    tab.click("Confirm the hours")
    expect tab.texts(css(".what"))[..4] == [
      "ann confirmed the hours",
      "ann removed a closing",
      "ann added a closing",
      "ann added one-off hours",
    ]
    expect tab.texts(css(".history del")) == ["Closed Mar 5, 2027 to Mar 7, 2027: Repairs"]
    expect tab.texts(css(".history ins"))
      == ["Closed Mar 5, 2027 to Mar 7, 2027: Repairs", "Mar 6, 2027 only: 10:00 AM – 11:00 AM"]
  })
}

test "the form says why a closing is refused, and keeps what was typed" {
  (first, last, message) = each(
    ("2027-03-09", "2027-03-08", "The last date can't be before the first."),
    ("2027-02-22", "2027-02-28", "That special date is already over."),
    ("2027-08-01", "2027-08-29", "A special date has to end within 180 days of today."),
  )

  play(() => {
    OnePantry { ann, grace, .. } = only_grace()
    tab = ann.open_tab("/pantries/{grace}")
    enter_closing(tab, first, last)
    tab.click("Add the special date")
    expect tab.screen().contains(message) and tab.value("Last date closed") == last
    expect ann.send(Server.call_sheet.get(grace)).history.size == 3
  })
}

test "after someone else's special date, the hours wait until the volunteer has seen the change" {
  press = each("Confirm the hours", "Add the special date", "Remove Closed Mar 8")
  play(() => {
    OnePantry { admin, ann, grace } = only_grace()
    add_special(ann, grace, closing("03-08", "03-08"))
    tab = ann.open_tab("/pantries/{grace}")
    enter_closing(tab, "2027-03-15", "2027-03-16")
    add_special(admin, grace, one_off("03-06", "10:00", "11:00"))
    wait(15m)
    tab.click(press)
    expect tab.screen().contains("Someone else has changed the hours")
    expect ann.send(Server.call_sheet.get(grace)).history[0].name == "Admin"

    tab.click("I've seen the change to the hours")
    wait(1s)
    tab.click(press)
    expect ann.send(Server.call_sheet.get(grace)).history[0].name == "ann"
  })
}

test "a special date is saved once, and isn't taken for someone else's, whatever the network does" {
  play(() => {
    OnePantry { ann, grace, .. } = only_grace()
    tab = ann.open_tab("/pantries/{grace}")
    enter_closing(tab, "2027-03-08", "2027-03-08")
    tab.set_network(each(:lost_request(1), :lost_reply(1), :repeat(5s)))
    tab.click("Add the special date")
    wait(45s)
    expect ann.send(Server.call_sheet.get(grace)).history.size == 4
    expect special_dates_on(tab) == ["Closed Mar 8"] and not tab.screen().contains("changed")
  })
}

test "there's nothing to press without a time zone, or for a pantry that's taken off" {
  play(() => {
    admin = signed_in("admin")
    tab = admin.open_tab("/pantries/{add_pantry(admin, "Mill", "Hilltop")}")
    expect tab.is_visible("These can be added once a coordinator has chosen a time zone.")
    expect tab.count(css(".special-dates button")) == 0

    grace = only_grace().grace
    add_special(admin, grace, closing("03-08", "03-08"))
    admin.send(Server.pantries.set_retired(grace, true))
    tab.visit("/pantries/{grace}")
    expect special_dates_on(tab) == ["Closed Mar 8"]
      and tab.count(css(".special-dates button")) == 0
  })
}
