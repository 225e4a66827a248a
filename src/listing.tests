import tzdata
import ../share/sample_dates { at, opening }

fn chicago() -> Zone {
  tzdata.load("America/Chicago") else panic("that's a real zone")
}

fn moment(text: Str) -> Moment { time.parse(text) else panic("not a time") }

const next_year = moment("2028-01-01T00:00:00Z")

// On Sunday 2027-03-14, Chicago's clocks go from 02:00 to 03:00.
test "on the day that the clocks go forward, 'Open now' doesn't outlast the closing time" {
  hours = [opening(:sunday, "00:00", "12:00")]
  status = status_of(Schedule { hours }, next_year, chicago(), moment("2027-03-14T01:30:00-06:00"))
    else never
  expect status.door == :open(at("12:00"))
  expect status.good_until <= moment("2027-03-14T12:00:00-05:00")
}

test "on the day that the clocks go forward, 'Opens tomorrow' doesn't outlast midnight" {
  hours = [opening(:monday, "09:00", "12:00")]
  status = status_of(Schedule { hours }, next_year, chicago(), moment("2027-03-14T01:30:00-06:00"))
    else never
  expect status.door is :opens(_, 1)
  expect status.good_until <= moment("2027-03-15T00:00:00-05:00")
}

// On Sunday 2027-11-07, they go from 02:00 back to 01:00, and so show 01:30 twice.
test "on the day that the clocks go back, a pantry is open until its own clock says so" {
  hours = [opening(:sunday, "00:00", "12:00")]
  status = status_of(Schedule { hours }, next_year, chicago(), moment("2027-11-07T01:30:00-06:00"))
    else never
  expect status
    == Status { door: :open(at("12:00")), good_until: moment("2027-11-07T12:00:00-06:00") }
}

test "a pantry that stays open late on first Mondays isn't said to close at its usual time" {
  later = opening(:monday, each("09:00", "12:00"), "17:00", :first)
  hours = [opening(:monday, "09:00", "12:00"), later]
  status = status_of(Schedule { hours }, next_year, chicago(), moment("2027-03-01T11:50:00-06:00"))
    else never
  expect status
    == Status { door: :open(at("17:00")), good_until: moment("2027-03-01T17:00:00-06:00") }
}

// Whether a pantry that opens on Sundays at that time has a caution, when asked at `now`.
fn has_caution(opens: Str, now: Str, deadline: Moment) -> Bool {
  hours = [opening(:sunday, opens, "12:00")]
  status = status_of(Schedule { hours }, deadline, chicago(), moment(now))
  (status else never).is_too_far_ahead
}

test "an opening has a caution just when it starts at or after the deadline, whatever the clocks do" {
  (opens, now, starts) = each(
    ("09:00", "2027-03-01T09:00:00-06:00", "2027-03-07T09:00:00-06:00"),
    ("09:00", "2027-03-07T08:00:00-06:00", "2027-03-07T09:00:00-06:00"),
    ("09:00", "2027-03-13T09:00:00-06:00", "2027-03-14T09:00:00-05:00"),
    ("02:30", "2027-03-13T09:00:00-06:00", "2027-03-14T03:00:00-05:00"),  // skipped
    ("01:30", "2027-11-06T09:00:00-05:00", "2027-11-07T01:30:00-05:00"),  // shown twice
  )

  for margin in [-45m, -1us, 0s, 1us, 45m, 24h * 300] {
    expect has_caution(opens, now, moment(starts) + margin) == (margin <= 0s)
  }
}
