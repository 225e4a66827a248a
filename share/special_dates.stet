// The dates on which a pantry doesn't keep its usual hours, by the calendar on its own wall.
import time { Date }
import ./hours { Session }

pub type ClosingReason = Text where it.char_count() <= 80, "Keep this to 80 characters."

// Both dates are included. Visitors see the reason, which may be blank.
pub data Closing { first: Date, last: Date, reason: ClosingReason = "" }
  where first <= last, "The last date can't be before the first."

pub fn Closing.covers(self, date: Date) -> Bool { @first <= date <= @last }

pub type SpecialDate = closing(Closing) | one_off(Session)

// Those that are over don't count.
pub const max_special_dates = 20

// How long after today a special date can end, or a visitor can search.
pub const max_days_ahead = 180

pub fn is_too_far_off(date: Date, today: Date) -> Bool {
  time.days_between(today, date) > max_days_ahead
}

pub fn SpecialDate.first_day(self) -> Date {
  match self {
    :closing(closing) => closing.first
    :one_off(session) => session.date
  }
}

pub fn SpecialDate.last_day(self) -> Date {
  match self {
    :closing(closing) => closing.last
    :one_off(session) => session.date
  }
}

pub fn SpecialDate.is_over(self, today: Date) -> Bool { @last_day() < today }

// Whether they have the same dates and times, whatever their reasons are.
pub fn SpecialDate.repeats(self, other: SpecialDate) -> Bool {
  match (self, other) {
    (:closing(a), :closing(b)) => a.first == b.first and a.last == b.last
    else => self == other
  }
}

fn closing_on(special_dates: [SpecialDate], date: Date) -> Closing? {
  for special in special_dates {
    if special is :closing(closing) and closing.covers(date) { return closing }
  }

  none
}

pub fn is_closed(special_dates: [SpecialDate], date: Date) -> Bool {
  claim result == has_closing_on(special_dates, date)

  special_dates.any(it => it is :closing(closing) and closing.covers(date))
}

// Returns the last day of the unbroken run of closings that covers today, if one does.
pub fn closed_through(special_dates: [SpecialDate], today: Date) -> Date? {
  claim is_closed_through(result, special_dates, today)

  var through = try closing_on(special_dates, today)?.last
  while through.plus_days(1) is some(next) and closing_on(special_dates, next) is some(closing) {
    invariant today <= through and every date: Date {
      if today <= date <= through { has_closing_on(special_dates, date) }
    }

    through = closing.last
  }

  through
}

// Whether closings cover today and all of the next six days.
pub fn is_on_break(special_dates: [SpecialDate], today: Date) -> Bool {
  claim result == has_closings_all_week(special_dates, today)

  for ahead in 0..=6 {
    date = today.plus_days(ahead) else return false
    if not is_closed(special_dates, date) { return false }
  }

  true
}

pub fn SpecialDate.is_cancelled_by(self, special_dates: [SpecialDate]) -> Bool {
  self is :one_off(session) and is_closed(special_dates, session.date)
}

// Returns those that aren't over, earliest first.
pub fn upcoming(special_dates: [SpecialDate], today: Date) -> List<SpecialDate> {
  claim is_permutation(result, special_dates.filter(it => not it.is_over(today)))
  claim every later in 0..result.size {
    every earlier in 0..later { result[earlier].first_day() <= result[later].first_day() }
  }

  special_dates.filter(it => not it.is_over(today)).sorted_by(it => {
    opens = if it is :one_off(session) { session.opens.ms_since_midnight() } else { 0 }
    (it.first_day(), opens, it.last_day())
  })
}

// ## What the claims mean

pub spec fn has_closing_on(special_dates: [SpecialDate], date: Date) -> Bool {
  any special in special_dates {
    special is :closing(closing) and closing.first <= date <= closing.last
  }
}

pub spec fn has_closings_all_week(special_dates: [SpecialDate], today: Date) -> Bool {
  every ahead in 0..=6 {
    today.plus_days(ahead) is some(date) and has_closing_on(special_dates, date)
  }
}

pub spec fn is_closed_through(last: Date?, special_dates: [SpecialDate], today: Date) -> Bool {
  through = last else return not has_closing_on(special_dates, today)
  today <= through
    and (if through.plus_days(1) is some(next) { not has_closing_on(special_dates, next) })
    and every date: Date {
      if today <= date <= through { has_closing_on(special_dates, date) }
    }
}
