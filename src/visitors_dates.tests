// What visitors are told about a pantry that has special dates.
import test_tabs { css, open_tab }
import server/scenarios { wait }
import ../share/sample_dates { closing, one_off, opening }
import ./main { play }
import ./pantries
import ./screens { doors_at, texts_at }
import ./steps {
  add_pantry, add_special, confirm_details, correct_detail, remove_special, set_policy, signed_in,
  wait_until,
}
import ./town { OnePantry, only_grace }

with scenarios, test_tabs

fn special_dates_shown() -> List<Text> { texts_at("/", ".special-dates li") }

test "a closed pantry opens after its closing, and is still found by its usual weekday" {
  (last, door) = each(
    ("03-18", "Grace: Opens Monday, Mar 22 at 9:00 AM"),
    ("05-31", "Grace: May open Thursday, Jun 3 at 9:00 AM. Not confirmed that far ahead."),
  )

  play(() => {
    OnePantry { ann, grace, .. } = only_grace()
    add_special(ann, grace, closing("03-08", last, "Repairs"))
    wait_until("03-08", "09:30")
    expect doors_at("/") == [door]
    expect doors_at("/?day=monday").size == 1
  })
}

test "a closing stands out while it covers today, and is only in the history once it's over" {
  play(() => {
    OnePantry { ann, grace, .. } = only_grace()
    add_special(ann, grace, closing("03-08", "03-18", "Repairs"))
    wait_until("03-07", "23:59")
    expect special_dates_shown() == ["Closed Mar 8 to Mar 18: Repairs"]
    expect texts_at("/", ".closed-today").is_empty()
    for (day, clock) in [("03-08", "09:30"), ("03-18", "23:59")] {
      wait_until(day, clock)
      expect texts_at("/", ".closed-today") == ["Closed Mar 8 to Mar 18: Repairs"]
    }

    wait_until("03-19", "00:00")
    expect special_dates_shown().is_empty()
    sheet = ann.open_tab("/pantries/{grace}")
    expect sheet.count(css(".special-dates li")) == 0
    expect sheet.texts(css(".history ins")) == ["Closed Mar 8, 2027 to Mar 18, 2027: Repairs"]
  })
}

test "a listing has its first three special dates, and the rest are a tap away" {
  play(() => {
    OnePantry { ann, grace, .. } = only_grace()
    add_special(ann, grace, closing("04-01", "04-02", " "))
    add_special(ann, grace, closing("03-08", "03-08"))
    add_special(ann, grace, one_off("03-08", "10:00", "11:00"))
    add_special(ann, grace, one_off("03-06", "10:00", "11:00"))
    expect texts_at("/", ".special-dates button").is_empty()

    add_special(ann, grace, closing("03-20", "03-20"))
    tab = open_tab("/", browser: "visitor")
    first: List<Text> = ["Mar 6 only: 10:00 AM – 11:00 AM", "Closed Mar 8", "Closed Mar 20"]
    expect tab.texts(css(".special-dates li")) == first
    tab.click("Show 1 more date")
    expect tab.texts(css(".special-dates li")) == first + ["Closed Apr 1 to Apr 2"]
  })
}

test "those that have been unfolded can be folded again" {
  play(() => {
    OnePantry { ann, grace, .. } = only_grace()
    for day in ["03-08", "03-11", "03-15", "03-18", "03-22"] {
      add_special(ann, grace, closing(day, day))
    }

    (tab, lines) = (open_tab("/", browser: "visitor"), css(".special-dates :is(li, button)"))
    first: List<Text> = ["Closed Mar 8", "Closed Mar 11", "Closed Mar 15"]
    expect tab.texts(lines) == first + ["Show 2 more dates"]
    tab.click("Show 2 more dates")
    expect tab.texts(lines) == first + ["Closed Mar 18", "Closed Mar 22", "Show fewer dates"]
    tab.click("Show fewer dates")
    expect tab.texts(lines) == first + ["Show 2 more dates"]
  })
}

// Returns a listing's special dates, and then its button if it has one.
fn with_no_tap(address: Str) -> List<Text> {
  texts_at(address, ".special-dates li, .special-dates button")
}

test "a search by date shows that date's own hours with no tap" {
  play(() => {
    OnePantry { ann, grace, .. } = only_grace()
    for day in ["03-04", "03-08", "03-11", "03-22"] { add_special(ann, grace, closing(day, day)) }
    add_special(ann, grace, one_off("03-15", "09:00", "10:00"))
    first: List<Text> = ["Closed Mar 4", "Closed Mar 8", "Closed Mar 11"]
    expect with_no_tap("/?date=2027-03-15")
      == first + ["Mar 15 only: 9:00 AM – 10:00 AM", "Show 1 more date"]
    expect with_no_tap("/") == first + ["Show 2 more dates"]
  })
}

test "they stay on a phone that has had no signal for so long that it names no opening" {
  play(() => {
    OnePantry { ann, grace, .. } = only_grace()
    for day in ["03-04", "03-08", "03-11"] { add_special(ann, grace, closing(day, day)) }
    add_special(ann, grace, one_off("03-15", "09:00", "10:00"))
    wait_until("03-01", "23:59")
    tab = open_tab("/?date=2027-03-15", browser: "visitor")
    tab.set_network(:offline)
    wait(70s)
    expect tab.count(css(".door")) == 0 and tab.is_visible("Mar 15 only: 9:00 AM – 10:00 AM")
  })
}

test "a closing that starts within six days is shown with no tap" {
  (first_day, last_line) = each(("03-07", "Closed Mar 7 to Mar 31"), ("03-08", "Show 1 more date"))
  play(() => {
    OnePantry { ann, grace, .. } = only_grace()
    for day in 1..=3 {
      add_special(ann, grace, one_off("03-0{day}", "10:00", "11:00"))
    }

    add_special(ann, grace, closing(first_day, "03-31"))
    expect with_no_tap("/") == [
      "Mar 1 only: 10:00 AM – 11:00 AM",
      "Mar 2 only: 10:00 AM – 11:00 AM",
      "Mar 3 only: 10:00 AM – 11:00 AM",
      last_line,
    ]
  })
}

test "the hours of the next opening are shown with no tap" {
  play(() => {
    OnePantry { ann, grace, .. } = only_grace()
    for (first, last) in [("03-01", "03-07"), ("03-08", "03-14"), ("03-15", "03-21")] {
      add_special(ann, grace, closing(first, last))
    }

    add_special(ann, grace, one_off("03-22", "09:00", "10:00"))
    expect doors_at("/") == ["Grace: Opens Monday, Mar 22 at 9:00 AM"]
    expect with_no_tap("/") == [
      "Closed Mar 1 to Mar 7",
      "Closed Mar 8 to Mar 14",
      "Closed Mar 15 to Mar 21",
      "Mar 22 only: 9:00 AM – 10:00 AM",
    ]
  })
}

test "a phone that has lost its signal still goes by the pantries' own date and time" {
  play(() => {
    OnePantry { admin, ann, grace } = only_grace()
    set_policy(admin, "America/Chicago")
    add_special(ann, grace, one_off("03-06", "10:00", "11:00"))
    add_special(ann, grace, closing("03-07", "03-07"))
    wait_until("03-06", "16:59")
    saturday = open_tab("/?day=saturday")
    saturday.set_network(:offline)
    expect saturday.is_visible("1 pantry with Saturday hours")
    wait(70s)
    expect saturday.is_visible("No pantries with Saturday hours")
    expect saturday.count(css(".hidden-count")) == 0
    saturday.close()

    wait_until("03-07", "05:59")
    any_day = open_tab("/", browser: "other phone")
    any_day.set_network(:offline)
    expect any_day.count(css(".special-dates li")) == 2 and any_day.count(css(".closed-today")) == 0
    wait(70s)
    expect any_day.texts(css(".special-dates li, .closed-today")) == ["Closed Mar 7"]
    expect any_day.count(css(".closed-today")) == 1
  })
}

test "one-off hours replace the usual ones, and are found by their weekday until they end" {
  play(() => {
    OnePantry { ann, grace, .. } = only_grace()
    add_special(ann, grace, one_off("03-04", "14:00", "16:00"))
    add_special(ann, grace, one_off("03-06", "10:00", "11:00"))
    wait_until("03-04", "09:30")
    expect doors_at("/") == ["Grace: Opens today at 2:00 PM"]
    expect doors_at("/?day=saturday") == ["Grace: Opens Saturday, Mar 6 at 10:00 AM"]

    add_special(ann, grace, closing("03-05", "03-07"))
    expect doors_at("/?day=saturday").is_empty()
    expect special_dates_shown() == ["Mar 4 only: 2:00 PM – 4:00 PM", "Closed Mar 5 to Mar 7"]
    remove_special(ann, grace, closing("03-05", "03-07"))
    expect special_dates_shown()
      == ["Mar 4 only: 2:00 PM – 4:00 PM", "Mar 6 only: 10:00 AM – 11:00 AM"]

    wait_until("03-06", "10:30")
    expect doors_at(each("/", "/?day=saturday")) == ["Grace: Open now, until 11:00 AM"]
    wait_until("03-06", "11:00")
    expect doors_at("/?day=saturday").is_empty()
  })
}

test "the order of the results follows the special dates" {
  play(() => {
    OnePantry { admin, ann, grace } = only_grace()
    mill = add_pantry(admin, "Mill", "Riverside", [opening(:friday, "09:00", "12:00")])
    confirm_details(ann, mill)
    add_special(ann, grace, closing("03-01", "03-01"))
    add_special(ann, mill, one_off("03-02", "08:00", "09:00"))
    expect doors_at("/")
      == ["Mill: Opens tomorrow at 8:00 AM", "Grace: Opens Thursday, Mar 4 at 9:00 AM"]
  })
}

test "one-off hours don't keep a pantry shown past its hours' deadline" {
  play(() => {
    OnePantry { ann, grace, .. } = only_grace()
    wait_until("03-25", "10:00")
    add_special(ann, grace, one_off("03-31", "08:00", "17:00"))
    wait_until("03-31", "08:30")
    expect doors_at("/") == ["Grace: Open now, until 5:00 PM"]
    wait_until("03-31", "09:30")
    expect doors_at(each("/", "/?date=2027-03-31")).is_empty()
    expect texts_at("/?date=2027-03-31", ".hidden-count")
      == ["1 pantry is hidden until a volunteer can confirm the hours and address."]
  })
}

test "a closing goes by the pantries' time zone" {
  play(() => {
    admin = signed_in("admin")
    set_policy(admin, "America/Chicago")
    hours = [opening(:sunday, "18:00", "21:00"), opening(:monday, "18:00", "21:00")]
    id = add_pantry(admin, "Lake", "Riverside", hours)
    confirm_details(admin, id)
    add_special(admin, id, closing("03-08", "03-08"))
    wait_until("03-08", "01:00")
    expect doors_at("/") == ["Lake: Open now, until 9:00 PM"]
    wait_until("03-09", "01:00")
    expect doors_at("/") == ["Lake: Opens Sunday, Mar 14 at 6:00 PM"]
    expect texts_at("/", ".closed-today") == ["Closed Mar 8"]
  })
}

test "a closing is hidden with its pantry, and applies to the hours that it comes back with" {
  play(() => {
    OnePantry { admin, ann, grace } = only_grace()
    add_special(ann, grace, closing("03-09", "03-09"))
    wait_until("03-02", "09:00")
    for is_retired in [true, false] { admin.send(Server.pantries.set_retired(grace, is_retired)) }
    tab = open_tab("/", browser: "visitor")
    expect ["Grace", "Closed Mar", "03-09"].all(secret => not tab.received_text().contains(secret))
    tab.close()

    tuesdays = [opening(:tuesday, "09:00", "12:00")]
    correct_detail(ann, grace, :hours(tuesdays))
    wait_until("03-09", "09:30")
    expect doors_at("/") == ["Grace: Opens Tuesday, Mar 16 at 9:00 AM"]
    expect special_dates_shown() == ["Closed Mar 9"]
  })
}
