// A visitor's search for one particular date.
import test_tabs { css, open_tab }
import server/scenarios { anonymous, move_clock, wait }
import ../share/sample_dates { closing, on, one_off, opening }
import ./directory
import ./main { play }
import ./screens { doors_at, texts_at }
import ./steps { add_pantry, add_special, confirm_details, set_policy, signed_in, wait_until }
import ./town { OnePantry, only_grace }

with scenarios, test_tabs

// All three open on Mondays, but Grace is closed on March 8. It's March 2.
fn three_pantries() -> OnePantry {
  town = only_grace()
  for id in [
    add_pantry(town.admin, "Bethel", "Hilltop", [opening(:monday, "08:00", "10:00", :first)]),
    add_pantry(town.admin, "Canal", "Riverside", [opening(:monday, "13:00", "15:00")]),
  ] {
    confirm_details(town.ann, id)
  }

  add_special(town.ann, town.grace, closing("03-08", "03-08"))
  wait_until("03-02", "09:00")
  town
}

test "a search by date finds the openings on that date that haven't ended, soonest first" {
  play(() => {
    _ = three_pantries()
    expect doors_at("/?date=2027-03-08") == ["Canal: Opens Monday, Mar 8 at 1:00 PM"]
    expect doors_at("/?date=2027-03-15")
      == ["Grace: Opens Monday, Mar 15 at 9:00 AM", "Canal: Opens Monday, Mar 15 at 1:00 PM"]
    expect doors_at("/?date=2027-04-05") == [
      "Bethel: May open Monday, Apr 5 at 8:00 AM. Not confirmed that far ahead.",
      "Grace: May open Monday, Apr 5 at 9:00 AM. Not confirmed that far ahead.",
      "Canal: May open Monday, Apr 5 at 1:00 PM. Not confirmed that far ahead.",
    ]

    wait_until("03-15", "11:59")
    expect doors_at("/?date=2027-03-15")
      == ["Grace: Open now, until 12:00 PM", "Canal: Opens today at 1:00 PM"]
    expect doors_at("/?date=2027-03-18") == ["Grace: Opens Thursday, Mar 18 at 9:00 AM"]
    wait_until("03-15", "12:00")
    expect doors_at("/?date=2027-03-15") == ["Canal: Opens today at 1:00 PM"]
  })
}

test "a date takes the weekday's place, and is in the heading and the address" {
  play(() => {
    town = three_pantries()
    add_special(town.ann, town.grace, one_off("03-10", "17:00", "18:00"))
    tab = open_tab("/?day=friday")
    tab.type("Or a date", "2027-04-05")
    expect tab.address() == "/?date=2027-04-05"
    tab.type("Neighborhood", "Hilltop")
    tab.reload()
    expect tab.is_visible("1 pantry in Hilltop with hours on Monday, Apr 5")
    expect tab.value("Or a date") == "2027-04-05" and tab.count(css("[aria-pressed=true]")) == 0

    tab.type("Or a date", "2027-03-10")
    expect tab.is_visible("No pantries in Hilltop with hours on Wednesday, Mar 10")
    tab.click("Try all neighborhoods")
    expect tab.texts(css(".door")) == ["Opens Wednesday, Mar 10 at 5:00 PM"]
    tab.click("Monday")
    expect tab.address() == "/?day=monday" and tab.value("Or a date") == ""
    expect doors_at("/?day=friday&date=2027-03-08") == ["Canal: Opens Monday, Mar 8 at 1:00 PM"]
  })
}

test "hours only stand out in a search for their weekday, and not if it has a date too" {
  play(() => {
    _ = only_grace()
    expect texts_at("/?day=thursday", ".chosen") == ["Thursdays 9:00 AM – 12:00 PM"]
    both = "/?day=monday&date=2027-03-04"
    for address in ["/", "/?date=2027-03-04", both] {
      expect texts_at(address, ".hours li").size == 2 and texts_at(address, ".chosen").is_empty()
    }

    expect texts_at(both, "h2, .door")
      == ["1 pantry with hours on Thursday, Mar 4", "Opens Thursday, Mar 4 at 9:00 AM"]
  })
}

test "a date that's out of range lists nothing, and today is offered" {
  (date, heading) =
    each(("03-08", "Mar 8, 2027 has passed"), ("09-13", "Sep 13, 2027 is too far ahead"))
  play(() => {
    _ = three_pantries()
    wait_until("03-15", "12:00")
    expect anonymous().send(Server.directory.search(none, none, date: on(date))).listings.is_empty()
    tab = open_tab("/?date=2027-{date}")
    expect tab.texts(css("h2, .listing")) == [heading]
    tab.click("Search today")
    expect tab.address() == "/?date=2027-03-15" and tab.texts(css(".listing h3")) == ["Canal"]

    tab.type("Or a date", "2027-{date}")
    expect tab.texts(css("h2, .listing")) == [heading]
    tab.type("Or a date", "")
    expect tab.address() == "/" and tab.is_visible("3 pantries")
  })
}

// August 30 is a Monday, 180 days after March 3.
test "the range goes by the pantries' own date, and takes in the 180th day" {
  play(() => {
    set_policy(only_grace().admin, "America/Chicago")
    wait_until("03-02", "01:00")
    expect texts_at("/?date=2027-03-01", "h2") == ["No pantries with hours on Monday, Mar 1"]
    wait_until("03-03", "05:59")
    expect texts_at("/?date=2027-08-30", "h2") == ["Aug 30, 2027 is too far ahead"]
    wait_until("03-03", "06:00")
    expect texts_at("/?date=2027-08-30", "h2") == ["1 pantry with hours on Monday, Aug 30"]
  })
}

test "there's no search by date until there's a time zone" {
  play(() => {
    admin = signed_in("admin")
    confirm_details(admin, add_pantry(admin, "Grace", "Riverside"))
    expect admin.send(Server.directory.search(none, none, date: on("03-08"))).listings.is_empty()
    tab = open_tab("/?date=2027-03-08")
    expect tab.texts(css("h2, .listing")) == ["We can't search by date yet"]
    tab.click("Try any day")
    expect tab.texts(css(".listing h3")) == ["Grace"] and not tab.is_visible("Or a date")
  })
}

test "a phone that has lost its signal drops what has ended, and has no answer for another date" {
  play(() => {
    _ = three_pantries()
    wait_until("03-15", "11:59")
    tab = open_tab("/?date=2027-03-15")
    tab.set_network(:offline)
    wait(70s)
    expect tab.texts(css(".listing h3")) == ["Canal"]
    tab.hide()
    move_clock(12h)
    tab.show()
    expect tab.texts(css("h2, .listing")) == ["Mar 15, 2027 has passed"]
    tab.click("Search today")
    wait(10s)
    expect tab.texts(css("h2, .listing")) == ["Searching…"]
  })
}
