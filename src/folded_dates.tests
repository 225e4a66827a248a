// Which of a pantry's special dates a visitor sees with no tap, whatever they are and whatever the
// search is. It's March 1.
import test_tabs { css, open_tab }
import time { Date }
import server/scenarios { anonymous }
import ../share/hours { Weekday }
import ../share/sample_dates { closing, on, one_off }
import ../share/special_dates { SpecialDate }
import ./directory
import ./main { play }
import ./steps { add_special }
import ./town { OnePantry, only_grace }

with scenarios, test_tabs

type Day = Int where 1 <= it <= 22
type MoreDays = Int where 0 <= it <= 9
type Special = closed(Day, MoreDays) | morning(Day) | evening(Day)
type Specials = List<Special> where it.size <= 8
type Search = any_day | weekday(Weekday) | date(Day)

fn march(day: Int) -> Text { "03-{day.zero_pad(2)}" }

fn special_date(special: Special) -> SpecialDate {
  match special {
    :closed(day, more) => closing(march(day), march(day + more))
    :morning(day) => one_off(march(day), "10:00", "11:00")
    :evening(day) => one_off(march(day), "18:00", "19:00")
  }
}

fn check_listing(specials: [Special], search: Search) {
  play(() => {
    OnePantry { ann, grace, .. } = only_grace()

    // These have ended, and take up the first three places unless a closing cancels them.
    for hour in 1..=3 {
      add_special(ann, grace, one_off("03-01", "0{hour}:00", "0{hour}:30"))
    }

    for special in Set.of(specials) { add_special(ann, grace, special_date(special)) }

    (weekday, date, address): (Weekday?, Date?, Text) = match search {
      :any_day => (none, none, "/")
      :weekday(day) => (day, none, "/?day={day.name}")
      :date(day) => (none, on(march(day)), "/?date=2027-{march(day)}")
    }

    found = anonymous().send(Server.directory.search(none, weekday, date: date))
    listing = found.listings.first() else return
    var matter = on("03-01").through(on("03-07"))
    if date is some(searched) { matter.push(searched) }
    if listing.status?.door is some(:opens(next, _)) { matter.push(next.date) }

    tab = open_tab(address, browser: "visitor")
    (at_first, buttons) =
      (tab.texts(css(".special-dates li")), tab.texts(css(".special-dates button")))
    for button in buttons { tab.click(button) }
    all = tab.texts(css(".special-dates li"))
    expect all.size == listing.special_dates.size

    var needed = List<Text>()
    for index, special in listing.special_dates {
      days = special.first_day().through(special.last_day())
      if index < 3 or days.any(day => matter.has(day)) { needed.push(all[index]) }
    }

    expect at_first == needed
    expect buttons == match all.size - needed.size {
      0 => []
      1 => ["Show 1 more date"]
      folded => ["Show {folded} more dates"]
    }
  })
}

test "only those that don't bear on the coming week, the search or the next opening are folded" (
  specials: Specials,
  search: Search,
) {
  set_time_limit(5m)
  check_listing(specials, search)
}

test "that holds for a weekday whose next opening is far off, and for two openings on a date" {
  search = each<Search>(:any_day, :weekday(:saturday), :date(20))
  check_listing([:closed(9, 2), :morning(20), :evening(20), :closed(22, 0)], search)
}
