// Which of a pantry's special dates a visitor sees with no tap, and which are folded away. It's
// March 1.
import test_tabs { css, open_tab }
import time { Date }
import server/scenarios { anonymous, wait }
import ../share/hours { Weekday }
import ../share/sample_dates { closing, on, one_off }
import ../share/special_dates { SpecialDate }
import ./directory
import ./main { play }
import ./screens { doors_at, texts_at }
import ./steps { add_special, wait_until }
import ./town { OnePantry, only_grace }

with scenarios, test_tabs

test "a listing has its first three special dates, and the rest are a tap away" {
  play(() => {
    OnePantry { ann, grace, .. } = only_grace()
    add_special(ann, grace, closing("04-01", "04-02", " "))
    add_special(ann, grace, closing("03-08", "03-08"))
    add_special(ann, grace, one_off("03-08", "10:00", "11:00"))
    add_special(ann, grace, one_off("03-06", "10:00", "11:00"))
    expect texts_at("/", ".special-dates button").is_empty()

    add_special(ann, grace, closing("03-20", "03-20"))
    tab = open_tab("/", browser: "visitor")
    first: List<Text> = ["Mar 6 only: 10:00 AM – 11:00 AM", "Closed Mar 8", "Closed Mar 20"]
    expect tab.texts(css(".special-dates li")) == first
    tab.click("Show 1 more date")
    expect tab.texts(css(".special-dates li")) == first + ["Closed Apr 1 to Apr 2"]
  })
}

test "those that have been unfolded can be folded again" {
  play(() => {
    OnePantry { ann, grace, .. } = only_grace()
    for day in ["03-08", "03-11", "03-15", "03-18", "03-22"] {
      add_special(ann, grace, closing(day, day))
    }

    (tab, lines) = (open_tab("/", browser: "visitor"), css(".special-dates :is(li, button)"))
    first: List<Text> = ["Closed Mar 8", "Closed Mar 11", "Closed Mar 15"]
    expect tab.texts(lines) == first + ["Show 2 more dates"]
    tab.click("Show 2 more dates")
    expect tab.texts(lines) == first + ["Closed Mar 18", "Closed Mar 22", "Show fewer dates"]
    tab.click("Show fewer dates")
    expect tab.texts(lines) == first + ["Show 2 more dates"]
  })
}

// Returns a listing's special dates, and then its button if it has one.
fn with_no_tap(address: Str) -> List<Text> {
  texts_at(address, ".special-dates li, .special-dates button")
}

test "a search by date shows that date's own hours with no tap" {
  play(() => {
    OnePantry { ann, grace, .. } = only_grace()
    for day in ["03-04", "03-08", "03-11", "03-22"] { add_special(ann, grace, closing(day, day)) }
    add_special(ann, grace, one_off("03-15", "09:00", "10:00"))
    first: List<Text> = ["Closed Mar 4", "Closed Mar 8", "Closed Mar 11"]
    expect with_no_tap("/?date=2027-03-15")
      == first + ["Mar 15 only: 9:00 AM – 10:00 AM", "Show 1 more date"]
    expect with_no_tap("/") == first + ["Show 2 more dates"]
  })
}

test "they stay on a phone that has had no signal for so long that it names no opening" {
  play(() => {
    OnePantry { ann, grace, .. } = only_grace()
    for day in ["03-04", "03-08", "03-11"] { add_special(ann, grace, closing(day, day)) }
    add_special(ann, grace, one_off("03-15", "09:00", "10:00"))
    wait_until("03-01", "23:59")
    tab = open_tab("/?date=2027-03-15", browser: "visitor")
    tab.set_network(:offline)
    wait(70s)
    expect tab.count(css(".door")) == 0 and tab.is_visible("Mar 15 only: 9:00 AM – 10:00 AM")
  })
}

test "a closing that starts within six days is shown with no tap" {
  (first_day, last_line) = each(("03-07", "Closed Mar 7 to Mar 31"), ("03-08", "Show 1 more date"))
  play(() => {
    OnePantry { ann, grace, .. } = only_grace()
    for day in 1..=3 {
      add_special(ann, grace, one_off("03-0{day}", "10:00", "11:00"))
    }

    add_special(ann, grace, closing(first_day, "03-31"))
    expect with_no_tap("/") == [
      "Mar 1 only: 10:00 AM – 11:00 AM",
      "Mar 2 only: 10:00 AM – 11:00 AM",
      "Mar 3 only: 10:00 AM – 11:00 AM",
      last_line,
    ]
  })
}

test "the hours of the next opening are shown with no tap" {
  play(() => {
    OnePantry { ann, grace, .. } = only_grace()
    for (first, last) in [("03-01", "03-07"), ("03-08", "03-14"), ("03-15", "03-21")] {
      add_special(ann, grace, closing(first, last))
    }

    add_special(ann, grace, one_off("03-22", "09:00", "10:00"))
    expect doors_at("/") == ["Grace: Opens Monday, Mar 22 at 9:00 AM"]
    expect with_no_tap("/") == [
      "Closed Mar 1 to Mar 7",
      "Closed Mar 8 to Mar 14",
      "Closed Mar 15 to Mar 21",
      "Mar 22 only: 9:00 AM – 10:00 AM",
    ]
  })
}

// ## Any special dates, and any search

type Day = Int where 1 <= it <= 22
type MoreDays = Int where 0 <= it <= 9
type Special = closed(Day, MoreDays) | morning(Day) | evening(Day)
type Specials = List<Special> where it.size <= 8
type Search = any_day | weekday(Weekday) | date(Day)

fn march(day: Int) -> Text { "03-{day.zero_pad(2)}" }

fn special_date(special: Special) -> SpecialDate {
  match special {
    :closed(day, more) => closing(march(day), march(day + more))
    :morning(day) => one_off(march(day), "10:00", "11:00")
    :evening(day) => one_off(march(day), "18:00", "19:00")
  }
}

fn check_listing(specials: [Special], search: Search) {
  play(() => {
    OnePantry { ann, grace, .. } = only_grace()

    // These have ended, and take up the first three places unless a closing cancels them.
    for hour in 1..=3 {
      add_special(ann, grace, one_off("03-01", "0{hour}:00", "0{hour}:30"))
    }

    for special in Set.of(specials) { add_special(ann, grace, special_date(special)) }

    (weekday, date, address): (Weekday?, Date?, Text) = match search {
      :any_day => (none, none, "/")
      :weekday(day) => (day, none, "/?day={day.name}")
      :date(day) => (none, on(march(day)), "/?date=2027-{march(day)}")
    }

    found = anonymous().send(Server.directory.search(none, weekday, date: date))
    listing = found.listings.first() else return
    var matter = on("03-01").through(on("03-07"))
    if date is some(searched) { matter.push(searched) }
    if listing.status?.door is some(:opens(next, _)) { matter.push(next.date) }

    tab = open_tab(address, browser: "visitor")
    (at_first, buttons) =
      (tab.texts(css(".special-dates li")), tab.texts(css(".special-dates button")))
    for button in buttons { tab.click(button) }
    all = tab.texts(css(".special-dates li"))
    expect all.size == listing.special_dates.size

    var needed = List<Text>()
    for index, special in listing.special_dates {
      days = special.first_day().through(special.last_day())
      if index < 3 or days.any(day => matter.has(day)) { needed.push(all[index]) }
    }

    expect at_first == needed
    expect buttons == match all.size - needed.size {
      0 => []
      1 => ["Show 1 more date"]
      folded => ["Show {folded} more dates"]
    }
  })
}

test "only those that don't bear on the coming week, the search or the next opening are folded" (
  specials: Specials,
  search: Search,
) {
  set_time_limit(5m)
  check_listing(specials, search)
}

test "that holds for a weekday whose next opening is far off, and for two openings on a date" {
  search = each<Search>(:any_day, :weekday(:saturday), :date(20))
  check_listing([:closed(9, 2), :morning(20), :evening(20), :closed(22, 0)], search)
}
