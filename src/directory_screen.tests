import test_tabs { BrowserTab, css, open_tab }
import server/scenarios { anonymous, becomes_true, move_clock, wait }
import ../share/freshness { TrustPeriods }
import ../share/hours { Weekday }
import ../share/sample_dates { opening }
import ./directory
import ./main { play }
import ./steps { add_pantry, confirm_details, doubt_detail, set_policy, signed_in }
import ./town { sample_town }

with scenarios, test_tabs

test "a visitor sees the trustworthy pantries, with cautions on just the aging details" {
  play(() => {
    (_, tab) = (sample_town(), open_tab("/"))
    expect tab.texts(css(".listing h3")) == ["Canal Street", "Grace Kitchen", "Bethel Church"]
    expect tab.texts(css(".door")) == [
      "Open now, until 12:00 PM",
      "Opens tomorrow at 10:00 AM",
      "Opens Wednesday, Mar 24 at 4:00 PM",
    ]
    expect tab.texts(css(".hours li")) == [
      "Mondays 9:00 AM – 12:00 PM",
      "Fridays 2:00 PM – 5:00 PM",
      "Tuesdays 10:00 AM – 1:00 PM",
      "Wednesdays 4:00 PM – 7:00 PM",
      "2nd and 4th Saturdays 9:00 AM – 11:30 AM",
    ]
    expect tab.texts(css(".line-hours p")) == [
      "Confirmed today",
      "Last confirmed 21 days ago. This may have changed.",
      "Last confirmed 21 days ago. Please call before you go.",
    ]
    expect tab.texts(css(".line-address a")) == ["88 Canal St", "25 Ferry Ln", "410 Summit Ave"]
    expect tab.texts(css(".line-address p"))
      == ["Confirmed today", "Confirmed today", "Confirmed 21 days ago"]
    expect tab.texts(css(".line-phone a")) == ["(312) 555-0110 ext. 4", "(312) 555-0147"]
    expect tab.attribute("(312) 555-0110 ext. 4", "href") == "tel:3125550110"
    expect tab.is_visible(
      "2 pantries are hidden until a volunteer can confirm the hours and address."
    )
    expect not tab.received_text().contains("Mill") and not tab.received_text().contains("555-0125")
  })
}

test "an aging address or phone number has its own caution" {
  play(() => {
    set_policy(sample_town().admin, "UTC", TrustPeriods { hours: 90, address: 30, phone: 30 })
    tab = open_tab("/?day=saturday")
    expect tab.texts(css(".line p")) == [
      "Confirmed 21 days ago",
      "Last confirmed 21 days ago. Please call before you go.",
      "Last confirmed 21 days ago. This may have changed.",
    ]
    expect tab.texts(css(".door")) == ["Opens Saturday, Mar 27 at 9:00 AM"]
  })
}

test "an opening after the hours' deadline is a caution, until they're confirmed again" {
  play(() => {
    admin = signed_in("admin")
    set_policy(admin, "UTC")
    id = add_pantry(admin, "Grace", "Riverside", [opening(:monday, "09:00", "12:00", :first)])
    confirm_details(admin, id)
    wait(24h * 7)
    tab = open_tab("/")
    expect tab.texts(css(".door.caution"))
      == ["May open Monday, Apr 5 at 9:00 AM. Not confirmed that far ahead."]
    confirm_details(admin, id, [:hours])
    tab.reload()
    expect tab.texts(css(".door")) == ["Opens Monday, Apr 5 at 9:00 AM"]
    expect tab.count(css(".caution")) == 0
  })
}

test "so is one today or tomorrow, and each listing keeps its place" {
  play(() => {
    admin = signed_in("admin")
    set_policy(admin, "UTC", TrustPeriods { hours: 2 })
    for id in [
      add_pantry(admin, "Abbey", "Riverside", [opening(:thursday, "10:00", "12:00")]),
      add_pantry(admin, "Bethel", "Riverside", [opening(:wednesday, "10:00", "12:00")]),
    ] {
      confirm_details(admin, id)
    }

    wait(47h)
    later = add_pantry(admin, "Later", "Riverside", [opening(:wednesday, "15:00", "17:00")])
    confirm_details(admin, later)
    expect open_tab("/").texts(css(".door")) == [
      "May open today at 10:00 AM. Not confirmed that far ahead.",
      "Opens today at 3:00 PM",
      "May open tomorrow at 10:00 AM. Not confirmed that far ahead.",
    ]
  })
}

test "a visitor narrows the search, and is helped out of an empty one" {
  play(() => {
    (_, tab) = (sample_town(), open_tab("/"))
    tab.type("Neighborhood", "Riverside")
    tab.click("Tuesday")
    tab.reload()
    expect tab.is_visible("1 pantry in Riverside with Tuesday hours")
    expect tab.texts(css(".listing h3")) == ["Grace Kitchen"]
    expect tab.has_text(css(".hidden-count"), "1 pantry is hidden")

    tab.click("Wednesday")
    expect tab.is_visible("No pantries in Riverside with Wednesday hours")
    tab.click("Try all neighborhoods")
    expect tab.texts(css(".listing h3")) == ["Bethel Church"]
  })
}

test "a pantry leaves an open screen when a volunteer doubts its hours" {
  play(() => {
    (town, tab) = (sample_town(), open_tab("/"))
    doubt_detail(town.ann, town.canal, :hours)
    expect becomes_true(3s, () => not tab.is_visible("Canal Street"))
  })
}

test "a phone that has lost its signal still drops a pantry at its deadline" {
  play(() => {
    town = sample_town()
    periods = each(TrustPeriods { hours: 7 }, TrustPeriods { address: 7 })
    set_policy(town.admin, "UTC", periods)
    wait(24h * 7 - 1m)
    tab = open_tab("/?day=friday")
    tab.set_network(:offline)
    expect tab.is_visible("Canal Street")
    hidden_before = tab.texts(css(".hidden-count"))[0].cut(' ').0.to_int() else never
    wait(70s)
    expect not tab.is_visible("Canal Street")
    expect tab.has_text(css(".hidden-count"), "{hidden_before + 1} pantries are hidden")
  })
}

test "a phone that has lost its signal still adds a caution, and drops a lapsed number" {
  play(() => {
    set_policy(sample_town().admin, "UTC", TrustPeriods { hours: 3, phone: 2 })
    wait(48h - 1m)
    tab = open_tab("/?day=friday")
    tab.set_network(:offline)
    expect tab.texts(css(".line-hours p")) == ["Confirmed 2 days ago"]
    expect tab.is_visible("(312) 555-0110 ext. 4")
    wait(70s)
    expect tab.texts(css(".line-hours p")) == ["Last confirmed 2 days ago. This may have changed."]
    expect not tab.is_visible("(312) 555-0110 ext. 4")
  })
}

test "a phone that has lost its signal stops saying that a pantry is open when it closes" {
  play(() => {
    _ = sample_town()
    wait(2h + 58m)
    tab = open_tab("/")
    tab.set_network(:offline)
    expect tab.is_visible("Open now, until 12:00 PM")
    wait(2m + 10s)
    expect tab.is_visible("Canal Street") and not tab.screen().contains("Open now")
  })
}

// A locked phone stops a page's timers, and its clock goes on.
fn put_away(tab: BrowserTab, length: Duration) {
  tab.set_network(:offline)
  tab.hide()
  move_clock(length)
  tab.show()
}

test "a phone that's unlocked with no signal doesn't say that a pantry with expired hours is open" {
  play(() => {
    (_, tab) = (sample_town(), open_tab("/"))
    put_away(tab, 24h * 31)
    expect not tab.screen().contains("Open now")
  })
}

type HoursAway = Int where 0 <= it <= 24 * 100

test "however long a phone was locked, it at once agrees with the server" (hours: HoursAway) {
  set_time_limit(5m)
  play(() => {
    (_, tab) = (sample_town(), open_tab("/"))
    put_away(tab, 1h * hours)
    (names, cautions) = (tab.texts(css(".listing h3")), tab.count(css(".caution")))
    says_open = tab.screen().contains("Open now")

    listings = anonymous().send(Server.directory.search(none, none)).listings
    expect names.sorted() == listings.map(it => it.name).sorted()
    expect cautions == listings.sum(it => {
      [it.hours.is_aging, it.address.is_aging, it.phone?.is_aging == true].count(aging => aging)
    })

    if says_open { expect listings.any(it => it.status?.door is some(:open(_))) }
  })
}

test "a phone that has lost its signal doesn't pass its last results off as Saturday's" {
  play(() => {
    (_, tab) = (sample_town(), open_tab("/"))
    tab.set_network(:offline)
    tab.click("Saturday")
    wait(45s)
    expect not tab.is_visible("3 pantries with Saturday hours")
    expect not tab.is_visible("Canal Street")
  })
}

type Place = anywhere | hilltop | old_town | riverside
type Press = choose_place(Place) | choose_day(Weekday?) | lose_the_signal | regain_the_signal
type Presses = List<Press> where it.size <= 6

table option_for(place: Place) -> Str {
  :anywhere  => "All neighborhoods"
  :hilltop   => "Hilltop"
  :old_town  => "Old Town"
  :riverside => "Riverside"
}

// The sample town's pantries that are shown, in order of name.
fn right_answer(place: Place, day: Weekday?) -> List<Text> {
  shown: List<(Text, Place, List<Weekday>)> = [
    ("Bethel Church", :hilltop, [:wednesday, :saturday]),
    ("Canal Street", :riverside, [:monday, :friday]),
    ("Grace Kitchen", :riverside, [:tuesday]),
  ]

  shown
    .filter(it => place is :anywhere or place == it.1)
    .filter(it => if day is some(chosen) { it.2.has(chosen) } else { true })
    .map(it => copy it.0)
}

test "the page has the answer to the search that's chosen, or says that it's waiting for that" (
  before: Presses,
  after: Presses,
) {
  set_time_limit(5m)
  play(() => {
    (_, tab) = (sample_town(), open_tab("/"))
    var place = Place.anywhere, day: Weekday? = none, has_signal = true
    var answered = (place, day)
    for press in before + [:lose_the_signal] + after + [:regain_the_signal] {
      match press {
        :choose_place(chosen) => {
          place = chosen
          tab.type("Neighborhood", option_for(chosen))
        }
        :choose_day(chosen) => {
          day = chosen
          tab.click(chosen?.label else "Any day")
        }
        :lose_the_signal | :regain_the_signal => {
          has_signal = press is :regain_the_signal
          tab.set_network(if has_signal { :ok } else { :offline })
        }
      }

      wait(10s)
      if has_signal { answered = (place, day) }
      names = tab.texts(css(".listing h3")).sorted()
      if answered == (place, day) {
        expect names == right_answer(place, day)
        expect tab.is_visible(css(".empty")) == names.is_empty()
      } else {
        expect names.is_empty() and tab.count(css(".empty, .hidden-count")) == 0
        expect tab.has_text(css("h2"), "Searching")
      }
    }
  })
}

test "a long list is drawn a part at a time, and counted in full" {
  play(() => {
    admin = signed_in("admin")
    for number in 1..=25 {
      confirm_details(admin, add_pantry(admin, "Pantry {number}", "Riverside"))
    }

    tab = open_tab("/")
    expect tab.is_visible("25 pantries") and tab.count(css(".listing")) == 24
    tab.click("Show more pantries")
    expect tab.count(css(".listing")) == 25 and not tab.is_visible("Show more pantries")
  })
}

test "a new directory says that it has nothing yet" {
  play(() => { expect open_tab("/").is_visible("No pantries") })
}
