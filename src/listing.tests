import tzdata
import ../share/hours { at, opening }

fn chicago() -> Zone {
  tzdata.load("America/Chicago") else panic("that's a real zone")
}

fn moment(text: Str) -> Moment { time.parse(text) else panic("not a time") }

// On Sunday 2027-03-14, Chicago's clocks go from 02:00 to 03:00.
test "on the day that the clocks go forward, 'Open now' doesn't outlast the closing time" {
  hours = [opening(:sunday, "00:00", "12:00")]
  status = status_of(hours, none, chicago(), moment("2027-03-14T01:30:00-06:00")) else never
  expect status.door == :open(at("12:00"))
  expect status.good_until <= moment("2027-03-14T12:00:00-05:00")
}

test "on the day that the clocks go forward, 'Opens tomorrow' doesn't outlast midnight" {
  hours = [opening(:monday, "09:00", "12:00")]
  status = status_of(hours, none, chicago(), moment("2027-03-14T01:30:00-06:00")) else never
  expect status.door is :opens(_, 1)
  expect status.good_until <= moment("2027-03-15T00:00:00-05:00")
}
