// What visitors are told about a pantry that has special dates.
import test_tabs { css, open_tab }
import server/scenarios { wait }
import ../share/sample_dates { closing, one_off, opening }
import ./main { play }
import ./pantries
import ./screens { doors_at, texts_at }
import ./steps {
  add_pantry, add_special, confirm_details, correct_detail, remove_special, set_policy, signed_in,
  wait_until,
}
import ./town { OnePantry, only_grace }

with scenarios, test_tabs

fn special_dates_shown() -> List<Text> { texts_at("/", ".special-dates li") }

test "a closed pantry opens after its closing, and is still found by its usual weekday" {
  (last, door) = each(
    ("03-18", "Grace: Opens Monday, Mar 22 at 9:00 AM"),
    ("05-31", "Grace: May open Thursday, Jun 3 at 9:00 AM. Not confirmed that far ahead."),
  )

  play(() => {
    OnePantry { ann, grace, .. } = only_grace()
    add_special(ann, grace, closing("03-08", last, "Repairs"))
    wait_until("03-08", "09:30")
    expect doors_at("/") == [door]
    expect doors_at("/?day=monday").size == 1
  })
}

test "a closing stands out while it covers today, and is only in the history once it's over" {
  play(() => {
    OnePantry { ann, grace, .. } = only_grace()
    add_special(ann, grace, closing("03-08", "03-18", "Repairs"))
    wait_until("03-07", "23:59")
    expect special_dates_shown() == ["Closed Mar 8 to Mar 18: Repairs"]
    expect texts_at("/", ".closed-today").is_empty()
    for (day, clock) in [("03-08", "09:30"), ("03-18", "23:59")] {
      wait_until(day, clock)
      expect texts_at("/", ".closed-today") == ["Closed Mar 8 to Mar 18: Repairs"]
    }

    wait_until("03-19", "00:00")
    expect special_dates_shown().is_empty()
    sheet = ann.open_tab("/pantries/{grace}")
    expect sheet.count(css(".special-dates li")) == 0
    expect sheet.texts(css(".history ins")) == ["Closed Mar 8, 2027 to Mar 18, 2027: Repairs"]
  })
}

test "a phone that has lost its signal still goes by the pantries' own date and time" {
  play(() => {
    OnePantry { admin, ann, grace } = only_grace()
    set_policy(admin, "America/Chicago")
    add_special(ann, grace, one_off("03-06", "10:00", "11:00"))
    add_special(ann, grace, closing("03-07", "03-07"))
    wait_until("03-06", "16:59")
    saturday = open_tab("/?day=saturday")
    saturday.set_network(:offline)
    expect saturday.is_visible("1 pantry with Saturday hours")
    wait(70s)
    expect saturday.is_visible("No pantries with Saturday hours")
    expect saturday.count(css(".hidden-count")) == 0
    saturday.close()

    wait_until("03-07", "05:59")
    any_day = open_tab("/", browser: "other phone")
    any_day.set_network(:offline)
    expect any_day.count(css(".special-dates li")) == 2 and any_day.count(css(".closed-today")) == 0
    wait(70s)
    expect any_day.texts(css(".special-dates li, .closed-today")) == ["Closed Mar 7"]
    expect any_day.count(css(".closed-today")) == 1
  })
}

test "one-off hours replace the usual ones, and are found by their weekday until they end" {
  play(() => {
    OnePantry { ann, grace, .. } = only_grace()
    add_special(ann, grace, one_off("03-04", "14:00", "16:00"))
    add_special(ann, grace, one_off("03-06", "10:00", "11:00"))
    wait_until("03-04", "09:30")
    expect doors_at("/") == ["Grace: Opens today at 2:00 PM"]
    expect doors_at("/?day=saturday") == ["Grace: Opens Saturday, Mar 6 at 10:00 AM"]

    add_special(ann, grace, closing("03-05", "03-07"))
    expect doors_at("/?day=saturday").is_empty()
    expect special_dates_shown() == ["Mar 4 only: 2:00 PM – 4:00 PM", "Closed Mar 5 to Mar 7"]
    remove_special(ann, grace, closing("03-05", "03-07"))
    expect special_dates_shown()
      == ["Mar 4 only: 2:00 PM – 4:00 PM", "Mar 6 only: 10:00 AM – 11:00 AM"]

    wait_until("03-06", "10:30")
    expect doors_at(each("/", "/?day=saturday")) == ["Grace: Open now, until 11:00 AM"]
    wait_until("03-06", "11:00")
    expect doors_at("/?day=saturday").is_empty()
  })
}

test "the order of the results follows the special dates" {
  play(() => {
    OnePantry { admin, ann, grace } = only_grace()
    mill = add_pantry(admin, "Mill", "Riverside", [opening(:friday, "09:00", "12:00")])
    confirm_details(ann, mill)
    add_special(ann, grace, closing("03-01", "03-01"))
    add_special(ann, mill, one_off("03-02", "08:00", "09:00"))
    expect doors_at("/")
      == ["Mill: Opens tomorrow at 8:00 AM", "Grace: Opens Thursday, Mar 4 at 9:00 AM"]
  })
}

test "one-off hours don't keep a pantry shown past its hours' deadline" {
  play(() => {
    OnePantry { ann, grace, .. } = only_grace()
    wait_until("03-25", "10:00")
    add_special(ann, grace, one_off("03-31", "08:00", "17:00"))
    wait_until("03-31", "08:30")
    expect doors_at("/") == ["Grace: Open now, until 5:00 PM"]
    wait_until("03-31", "09:30")
    expect doors_at(each("/", "/?date=2027-03-31")).is_empty()
    expect texts_at("/?date=2027-03-31", ".hidden-count")
      == ["1 pantry is hidden until a volunteer can confirm the hours and address."]
  })
}

test "a closing goes by the pantries' time zone" {
  play(() => {
    admin = signed_in("admin")
    set_policy(admin, "America/Chicago")
    hours = [opening(:sunday, "18:00", "21:00"), opening(:monday, "18:00", "21:00")]
    id = add_pantry(admin, "Lake", "Riverside", hours)
    confirm_details(admin, id)
    add_special(admin, id, closing("03-08", "03-08"))
    wait_until("03-08", "01:00")
    expect doors_at("/") == ["Lake: Open now, until 9:00 PM"]
    wait_until("03-09", "01:00")
    expect doors_at("/") == ["Lake: Opens Sunday, Mar 14 at 6:00 PM"]
    expect texts_at("/", ".closed-today") == ["Closed Mar 8"]
  })
}

test "a closing is hidden with its pantry, and applies to the hours that it comes back with" {
  play(() => {
    OnePantry { admin, ann, grace } = only_grace()
    add_special(ann, grace, closing("03-09", "03-09"))
    wait_until("03-02", "09:00")
    for is_retired in [true, false] { admin.send(Server.pantries.set_retired(grace, is_retired)) }
    tab = open_tab("/", browser: "visitor")
    expect ["Grace", "Closed Mar", "03-09"].all(secret => not tab.received_text().contains(secret))
    tab.close()

    tuesdays = [opening(:tuesday, "09:00", "12:00")]
    correct_detail(ann, grace, :hours(tuesdays))
    wait_until("03-09", "09:30")
    expect doors_at("/") == ["Grace: Opens Tuesday, Mar 16 at 9:00 AM"]
    expect special_dates_shown() == ["Closed Mar 9"]
  })
}
