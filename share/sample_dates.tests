// Short ways for the tests to write dates, times and hours.
import time { Date, TimeOfDay }
import ./hours { Opening, Session, Weekday, Weeks }
import ./special_dates { Closing, ClosingReason, SpecialDate }

// The time, for a test that isn't a scene.
pub const noon = Moment.from_seconds(1_800_014_400)

// The tests' dates are in 2027, and are written as "03-08".
pub fn on(month_and_day: Str) -> Date {
  Date.parse("2027-{month_and_day}") else panic("not a date")
}

pub fn at(clock: Str) -> TimeOfDay { TimeOfDay.parse(clock) else panic("not a time") }

pub fn opening(day: Weekday, opens: Str, closes: Str, weeks: Weeks = :weekly) -> Opening {
  Opening { weeks, day, opens: at(opens), closes: at(closes) }
}

pub fn closing(first: Str, last: Str, reason: ClosingReason = "") -> SpecialDate {
  :closing(Closing { first: on(first), last: on(last), reason })
}

pub fn one_off(date: Str, opens: Str, closes: Str) -> SpecialDate {
  :one_off(Session { date: on(date), opens: at(opens), closes: at(closes) })
}
