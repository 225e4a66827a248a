pub fn at(clock: Str) -> TimeOfDay { TimeOfDay.parse(clock) else panic("not a time") }
fn on(date: Str) -> Date { Date.parse(date) else panic("not a date") }

pub fn opening(day: Weekday, opens: Str, closes: Str, weeks: Weeks = :weekly) -> Opening {
  Opening { weeks, day, opens: at(opens), closes: at(closes) }
}

// March 2027 begins on a Monday, so it has five of those.
fn mondays_in_march(weeks: Weeks) -> List<Int> {
  monday = opening(:monday, "10:00", "12:00", weeks)
  on("2027-03-01").through(on("2027-03-31")).filter(it => monday.falls_on(it)).map(it => it.day)
}

test "a monthly opening falls only in its own weeks" {
  expect mondays_in_march(:weekly) == [1, 8, 15, 22, 29]
  expect mondays_in_march(:first) == [1]
  expect mondays_in_march(:second) == [8]
  expect mondays_in_march(:third) == [15]
  expect mondays_in_march(:fourth) == [22]
  expect mondays_in_march(:last) == [29]
  expect mondays_in_march(:first_and_third) == [1, 15]
  expect mondays_in_march(:second_and_fourth) == [8, 22]
}

test "the seventh is in a month's first week, and the last week is its last seven days" {
  expect opening(:sunday, "10:00", "12:00", :first).falls_on(on("2027-03-07"))
  expect not opening(:wednesday, "10:00", "12:00", :last).falls_on(on("2027-03-24"))
  expect opening(:thursday, "10:00", "12:00", :last).falls_on(on("2027-03-25"))
}

test "a pantry is open from its opening time until just before it closes" {
  hours = [opening(:monday, "14:00", "16:00"), opening(:monday, "10:00", "12:00")]
  expect open_until(hours, on("2027-03-01"), at(each("10:00", "11:59"))) == at("12:00")
  expect open_until(hours, on("2027-03-01"), at(each("09:59", "12:00", "16:00"))) is none
  expect open_until(hours, on("2027-03-02"), at("11:00")) is none
}

test "the next session is the earliest that hasn't begun" {
  hours = [opening(:monday, "14:00", "16:00"), opening(:monday, "10:00", "12:00")]
  monday = on("2027-03-01")
  expect next_session(hours, monday, at("09:00"))?.opens == at("10:00")
  expect next_session(hours, monday, at("10:00"))?.opens == at("14:00")
  expect next_session(hours, monday, at("14:00"))
    == Session { date: on("2027-03-08"), opens: at("10:00"), closes: at("12:00") }
}

test "any opening has a next session, on its own weekday" (weeks: Weeks, day: Weekday, days: u16) {
  today = on("2027-01-01").plus_days(days) else panic("that's well before the year 9999")
  next = next_session([opening(day, "10:00", "12:00", weeks)], today, at("13:00"))
  expect next is some(session) and session.date > today and weekday_of(session.date) == day
}
