// The dates on which a pantry doesn't keep its usual hours, by the calendar on its own wall.
import time { Date }
import ./hours { Session }

pub type ClosingReason = Text where it.char_count() <= 80, "Keep this to 80 characters."

// Both dates are included. Visitors see the reason, which may be blank.
pub data Closing { first: Date, last: Date, reason: ClosingReason = "" }
  where first <= last, "The last date can't be before the first."

pub fn Closing.covers(self, date: Date) -> Bool { @first <= date <= @last }

pub type SpecialDate = closing(Closing) | one_off(Session)

// Those that are over don't count.
pub const max_special_dates = 20

// How long after today a special date can end, or a visitor can search.
pub const max_days_ahead = 180

pub fn is_too_far_off(date: Date, today: Date) -> Bool {
  time.days_between(today, date) > max_days_ahead
}

pub fn SpecialDate.first_day(self) -> Date {
  match self {
    :closing(closing) => closing.first
    :one_off(session) => session.date
  }
}

pub fn SpecialDate.last_day(self) -> Date {
  match self {
    :closing(closing) => closing.last
    :one_off(session) => session.date
  }
}

pub fn SpecialDate.is_over(self, today: Date) -> Bool { @last_day() < today }

// Whether they have the same dates and times, whatever their reasons are.
pub fn SpecialDate.repeats(self, other: SpecialDate) -> Bool {
  match (self, other) {
    (:closing(a), :closing(b)) => a.first == b.first and a.last == b.last
    else => self == other
  }
}

pub fn is_closed(special_dates: [SpecialDate], date: Date) -> Bool {
  special_dates.any(it => it is :closing(closing) and closing.covers(date))
}

pub fn SpecialDate.is_cancelled_by(self, special_dates: [SpecialDate]) -> Bool {
  self is :one_off(session) and is_closed(special_dates, session.date)
}

// Returns those that aren't over, earliest first.
pub fn upcoming(special_dates: [SpecialDate], today: Date) -> List<SpecialDate> {
  special_dates.filter(it => not it.is_over(today)).sorted_by(it => {
    opens = if it is :one_off(session) { session.opens.ms_since_midnight() } else { 0 }
    (it.first_day(), opens, it.last_day())
  })
}
