import ./sample_dates { on, opening }

// March 2027 begins on a Monday, so it has five of those.
fn mondays_in_march(weeks: Weeks) -> List<Int> {
  monday = opening(:monday, "10:00", "12:00", weeks)
  on("03-01").through(on("03-31")).filter(it => monday.falls_on(it)).map(it => it.day)
}

test "a monthly opening falls only in its own weeks" {
  expect mondays_in_march(:weekly) == [1, 8, 15, 22, 29]
  expect mondays_in_march(:first) == [1]
  expect mondays_in_march(:second) == [8]
  expect mondays_in_march(:third) == [15]
  expect mondays_in_march(:fourth) == [22]
  expect mondays_in_march(:last) == [29]
  expect mondays_in_march(:first_and_third) == [1, 15]
  expect mondays_in_march(:second_and_fourth) == [8, 22]
}

test "the seventh is in a month's first week, and the last week is its last seven days" {
  expect opening(:sunday, "10:00", "12:00", :first).falls_on(on("03-07"))
  expect not opening(:wednesday, "10:00", "12:00", :last).falls_on(on("03-24"))
  expect opening(:thursday, "10:00", "12:00", :last).falls_on(on("03-25"))
}
