// The dates that people read for a closing have to be the ones that the search goes by.
import test_tabs
import time { Date }
import server/scenarios { wait }
import ../share/sample_dates { on }
import ../share/special_dates { Closing }
import ./main { play }
import ./screens { enter_closing, special_dates_on, texts_at }
import ./steps { add_special, confirm_details, signed_in, wait_until }
import ./town { OnePantry, only_grace }

with scenarios, test_tabs

test "a closing that runs into another year gives both years" {
  play(() => {
    OnePantry { ann, grace, .. } = only_grace()
    sheet = ann.open_tab("/pantries/{grace}")
    enter_closing(sheet, "2026-03-25", "2027-03-26")
    sheet.click("Add the special date")
    wait(1s)
    expect special_dates_on(sheet) == ["Closed Mar 25, 2026 to Mar 26, 2027"]
    expect texts_at("/", ".closed-today") == ["Closed Mar 25, 2026 to Mar 26, 2027"]

    sheet.click("Remove Closed Mar 25, 2026 to Mar 26, 2027")
    wait(1s)
    enter_closing(sheet, "2027-03-25", "2027-03-26")
    sheet.click("Add the special date")
    wait(1s)
    expect special_dates_on(sheet) == ["Closed Mar 25 to Mar 26"]
    expect texts_at("/", ".special-dates li") == ["Closed Mar 25 to Mar 26"]
  })
}

const months = ["Jan", "Feb", "Mar", "Apr", "May", "Jun", "Jul", "Aug", "Sep", "Oct", "Nov", "Dec"]

// Reads "Mar 25, 2026", or "Mar 25" as being in `year`.
fn read_date(text: Str, year: Int) -> Date? {
  (month_and_day, written_year) = text.cut_text(", ")
  (month, day) = month_and_day.cut(' ')
  number = (try months.find_where(it => it == month)) + 1
  Date.parse(
    "{written_year else "{year}"}-{number.zero_pad(2)}-{(try day).pad_start(2, fill: '0')}"
  )
}

// With no years, a reader takes the last date for the next one of that name, and the first for one
// in the same year.
fn as_read(text: Str, today: Date) -> Closing? {
  (first_text, last_text) = (try text.strip_prefix("Closed ")).cut_text(" to ")
  last = try [today.year, today.year + 1]
    .filter_map(year => read_date(last_text else first_text, year))
    .first_where(date => today <= date)
  first = try read_date(first_text, last.year)
  if first <= last { Closing { first, last } } else { none }
}

type DaysAhead = Int where 0 <= it <= 180
type Length = Int where 0 <= it <= 800

test "any closing reads as its own dates, and only has years if they differ" (
  is_december: Bool,
  ends_in: DaysAhead,
  length: Length,
) {
  set_time_limit(5m)
  day = if is_december { "12-20" } else { "03-02" }
  last = on(day).plus_days(ends_in) else never
  saved = Closing { first: last.plus_days(-length) else never, last }
  play(() => {
    grace = only_grace().grace
    wait_until(day, "09:00")
    admin = signed_in("admin")
    confirm_details(admin, grace)
    add_special(admin, grace, :closing(saved))

    listed = texts_at("/", ".special-dates li")
    expect special_dates_on(admin.open_tab("/pantries/{grace}")) == listed
    expect as_read(listed[0], on(day)) == saved
    expect listed[0].has(',') == (saved.first.year != saved.last.year)
  })
}
