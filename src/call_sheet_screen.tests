import test_tabs { BrowserTab, css, open_tab }
import server/scenarios { becomes_true, wait }
import ../share/sample_dates { opening }
import ./call_sheet
import ./main { play }
import ./steps { correct_detail, joined }
import ./town { OnePantry, only_grace, sample_town }

with scenarios, test_tabs

fn badges(tab: BrowserTab) -> List<Text> { tab.texts(css(".detail .freshness")) }

test "a volunteer confirms a pantry's details one at a time, and it appears" {
  play(() => {
    tab = sample_town().ann.open_tab("/calls")
    tab.click("Corner Cupboard")
    expect tab.texts(css(".value"))
      == ["Thursdays 1:00 PM – 3:00 PM", "7 Market Sq", "(312) 555-0163"]
    tab.click("Confirm the hours")
    expect badges(tab) == ["Fresh", "Unconfirmed", "Unconfirmed"]
    expect tab.screen().contains("Visitors can't see this pantry")
    tab.click("Confirm the address")
    expect tab.is_visible("Visitors can see this pantry.")
    expect tab.texts(css(".trust")) == [
      "Confirmed today by ann. Expires in 30 days.",
      "Confirmed today by ann. Expires in 180 days.",
      "Nobody has confirmed this yet.",
    ]
    expect open_tab("/", browser: "visitor").is_visible("Corner Cupboard")
  })
}

test "a volunteer corrects the hours, and is told of a time that's the wrong way round" {
  play(() => {
    town = sample_town()
    tab = town.ann.open_tab("/pantries/{town.bethel}")
    tab.click("Change the hours")
    tab.click("Remove opening 1")
    tab.click("Add another time")
    tab.type("Weeks 2", "Last")
    tab.type("Day 2", "Tuesday")
    tab.type("Opens 2", "17:00")
    tab.type("Closes 2", "07:30")
    tab.click("Save and confirm")
    expect tab.screen().contains("The closing time has to be after the opening time.")

    tab.type("Closes 2", "19:30")
    tab.click("Save and confirm")
    expect tab.texts(css(".value li"))
      == ["Last Tuesday of the month 5:00 PM – 7:30 PM", "2nd and 4th Saturdays 9:00 AM – 11:30 AM"]
    expect tab.texts(css(".trust"))[1] == "Confirmed 21 days ago by ann. Expires in 159 days."
  })
}

test "a volunteer doubts a number, and later corrects it" {
  play(() => {
    town = sample_town()
    tab = town.ann.open_tab("/pantries/{town.bethel}")
    tab.click("Mark the phone number as doubtful")
    tab.click(css("dialog button", text: "Mark as doubtful"))
    expect badges(tab) == ["Aging", "Fresh", "Doubtful"]

    tab.click("Change the phone number")
    tab.type("New phone number", "none")
    tab.click("Save and confirm")
    expect tab.is_visible("Enter a phone number, such as 555-0142.")
    tab.type("New phone number", "555-0199")
    tab.click("Save and confirm")
    expect badges(tab) == ["Aging", "Fresh", "Fresh"] and tab.texts(css(".number")) == ["555-0199"]
  })
}

test "a confirmation is refused if someone else's correction overtakes it" {
  play(() => {
    town = sample_town()
    tab = town.ann.open_tab("/pantries/{town.corner}")
    tab.set_network(:late_request(2s))
    tab.click("Confirm the address")
    correct_detail(town.admin, town.corner, :address("9 Elm St"))
    expect becomes_true(5s, () => tab.screen().contains("Someone else has changed the address"))
    expect tab.is_visible("9 Elm St")
    expect town.ann.send(Server.call_sheet.get(town.corner)).history.size == 1
  })
}

test "a confirmation is refused until the volunteer has seen a change, however long ago that came" {
  play(() => {
    town = sample_town()
    tab = town.ann.open_tab("/pantries/{town.corner}")
    changed = [opening(:friday, "13:00", "15:00")]
    correct_detail(town.admin, town.corner, :hours(changed))
    wait(each(5s, 15m))
    tab.click("Confirm the address")
    tab.click("Confirm the hours")
    expect tab.screen().contains("Someone else has changed the hours")
    expect town.ann.send(Server.call_sheet.get(town.corner)).details[0].checked_by == "Admin"

    tab.click("I've seen the change to the hours")
    tab.click("Confirm the hours")
    expect town.ann.send(Server.call_sheet.get(town.corner)).details[0].checked_by == "ann"
  })
}

test "a confirmation is refused if the sheet that Back brought up was out of date" {
  play(() => {
    town = sample_town()
    tab = town.ann.open_tab("/pantries/{town.corner}")
    tab.click("Back to the call list")
    correct_detail(town.admin, town.corner, :address("9 Elm St"))
    tab.set_network(:offline)
    tab.back()
    expect becomes_true(5s, () => tab.texts(css(".detail-address .value")) == ["7 Market Sq"])

    tab.set_network(:ok)
    wait(20s)
    tab.click("Confirm the address")
    expect tab.screen().contains("Someone else has changed the address")
    expect town.ann.send(Server.call_sheet.get(town.corner)).details[1].checked_by == "Admin"
  })
}

test "a correction that's half typed doesn't overwrite someone else's unasked" {
  play(() => {
    town = sample_town()
    tab = town.ann.open_tab("/pantries/{town.corner}")
    tab.click("Change the address")
    tab.type("New address", "1 Oak St")
    correct_detail(town.admin, town.corner, :address("9 Elm St"))
    wait(5s)
    tab.click("Save and confirm")
    expect tab.screen().contains("Someone else has changed the address")
      and tab.is_visible("9 Elm St")
    expect tab.value("New address") == "1 Oak St"
  })
}

test "an address form that has no typing takes someone else's correction, once that's been seen" {
  play(() => {
    (OnePantry { ann, grace, .. }, bo) = (only_grace(), joined("bo"))
    tab = ann.open_tab("/pantries/{grace}")
    tab.click("Change the address")
    correct_detail(bo, grace, :address("9 Elm St"))
    wait(5s)
    expect tab.value("New address") == "9 Elm St"
    tab.click("Save and confirm")
    expect tab.screen().contains("Someone else has changed the address")

    tab.click("I've seen the change to the address")
    wait(1s)
    expect not tab.screen().contains("cleared")
    tab.click("Save and confirm")
    expect tab.texts(css(".detail-address .value")) == ["9 Elm St"]
    expect tab.texts(css(".what"))[..2] == ["ann confirmed the address", "bo corrected the address"]
    expect not tab.screen().contains("cleared")
  })
}

test "saving the same openings in another order is a confirmation, and not a change" {
  play(() => {
    (OnePantry { ann, grace, .. }, bo) = (only_grace(), joined("bo"))
    (anns, bos) = (ann.open_tab("/pantries/{grace}"), bo.open_tab("/pantries/{grace}"))
    bos.click("Change the hours")
    bos.type("Day 1", "Thursday")
    bos.type("Day 2", "Monday")
    bos.click("Save and confirm")
    wait(5s)
    expect anns.count(css(".changed")) == 0

    anns.click("Confirm the hours")
    expect anns.texts(css(".value li"))
      == ["Mondays 9:00 AM – 12:00 PM", "Thursdays 9:00 AM – 12:00 PM"]
    expect anns.texts(css(".what"))[..2] == ["ann confirmed the hours", "bo confirmed the hours"]
  })
}

test "a correction is saved once, and isn't taken for someone else's, whatever the network does" {
  play(() => {
    town = sample_town()
    tab = town.ann.open_tab("/pantries/{town.corner}")
    tab.click("Change the address")
    tab.type("New address", "1 Oak St")
    tab.set_network(each(:lost_request(1), :lost_reply(1), :repeat(5s)))
    tab.click("Save and confirm")
    wait(45s)
    expect town.ann.send(Server.call_sheet.get(town.corner)).history.size == 1
    expect tab.is_visible("1 Oak St") and not tab.screen().contains("changed")
  })
}

test "nor is it taken for someone else's if its reply is lost in a long outage" {
  play(() => {
    town = sample_town()
    tab = town.ann.open_tab("/pantries/{town.corner}")
    tab.click("Change the address")
    tab.type("New address", "1 Oak St")
    tab.set_network(:lost_reply(1))
    tab.click("Save and confirm")
    tab.set_network(:offline)
    wait(2m)
    tab.set_network(:ok)
    wait(45s)
    expect town.ann.send(Server.call_sheet.get(town.corner)).history.size == 1
    expect tab.is_visible("1 Oak St") and not tab.screen().contains("changed")
  })
}

test "the history has each call's findings and notes, newest first" {
  play(() => {
    town = sample_town()
    correct_detail(town.admin, town.corner, :address("9 Elm St"))
    tab = town.ann.open_tab("/pantries/{town.corner}")
    tab.click("Confirm the phone number")
    tab.type("Note for the team", "Ask for Rosa.")
    tab.click("Add note")
    expect tab.texts(css(".what"))
      == ["ann left a note", "ann confirmed the phone number", "Admin corrected the address"]
    expect tab.texts(css(".note")) == ["Ask for Rosa."] and tab.value("Note for the team") == ""
    expect tab.texts(css("del")) == ["7 Market Sq"] and tab.texts(css("ins")) == ["9 Elm St"]
  })
}

test "a sheet has the newest 100 entries, and only names whoever checked a detail in one of those" {
  play(() => {
    (OnePantry { ann, grace, .. }, bo) = (only_grace(), joined("bo"))
    for number in 1..=97 { bo.send(Server.call_sheet.add_note(grace, "Note {number}")) }
    tab = ann.open_tab("/pantries/{grace}")
    others: List<Text> = [
      "Confirmed today by ann. Expires in 180 days.",
      "Confirmed today by ann. Expires in 90 days.",
    ]
    expect tab.count(css(".what")) == 100
    expect tab.texts(css(".trust")) == ["Confirmed today by ann. Expires in 30 days."] + others

    bo.send(Server.call_sheet.add_note(grace, "Note 98"))
    wait(5s)
    expect tab.count(css(".what")) == 100
    expect tab.texts(css(".trust")) == ["Confirmed today. Expires in 30 days."] + others
  })
}
