// A pantry's opening hours, by the clock on its own wall.
import time { Date, TimeOfDay }

pub table Weekday | label: Str  | short_label: Str {
  monday          | "Monday"    | "Mon"
  tuesday         | "Tuesday"   | "Tue"
  wednesday       | "Wednesday" | "Wed"
  thursday        | "Thursday"  | "Thu"
  friday          | "Friday"    | "Fri"
  saturday        | "Saturday"  | "Sat"
  sunday          | "Sunday"    | "Sun"
}

pub fn weekday_of(date: Date) -> Weekday { Weekday.all[date.weekday() - 1] }

// Many pantries open only in some weeks of the month, such as on its second and fourth Saturdays.
pub table Weeks     | label: Str {
  weekly            | "Every"
  first             | "1st"
  second            | "2nd"
  third             | "3rd"
  fourth            | "4th"
  last              | "Last"
  first_and_third   | "1st and 3rd"
  second_and_fourth | "2nd and 4th"
}

fn Weeks.includes(self, date: Date) -> Bool {
  nth = date.day.ceil_div(7)
  match self {
    :weekly => true
    :first => nth == 1
    :second => nth == 2
    :third => nth == 3
    :fourth => nth == 4
    :last => date.day + 7 > time.days_in_month(date.year, date.month)
    :first_and_third => nth == 1 or nth == 3
    :second_and_fourth => nth == 2 or nth == 4
  }
}

pub data Opening { weeks: Weeks = :weekly, day: Weekday, opens: TimeOfDay, closes: TimeOfDay }
  where opens < closes, "The closing time has to be after the opening time."

pub const max_openings = 21

pub type Hours = List<Opening>
  where 1 <= it.size <= max_openings, "Give from 1 to 21 opening times."

pub fn Opening.falls_on(self, date: Date) -> Bool {
  // Every claim about being open rests on this, so it's said again in days of the month.
  claim result
    == (Int(@day) + 1 == date.weekday() and match @weeks {
      :weekly => true
      :first => date.day <= 7
      :second => 8 <= date.day <= 14
      :third => 15 <= date.day <= 21
      :fourth => 22 <= date.day <= 28
      :last => time.days_in_month(date.year, date.month) - date.day < 7
      :first_and_third => date.day <= 7 or 15 <= date.day <= 21
      :second_and_fourth => 8 <= date.day <= 14 or 22 <= date.day <= 28
    })

  @day == weekday_of(date) and @weeks.includes(date)
}

pub fn in_week_order(hours: Hours) -> Hours {
  claim is_permutation(result, hours)

  Hours.of(hours.sorted_by(it => (Int(it.day), it.opens, it.closes, Int(it.weeks))))
    else panic("sorting keeps the size")
}

// Returns when the pantry closes, or none if it isn't open at that time. If one opening runs into
// another, it closes at the end of the last.
pub fn open_until(hours: [Opening], date: Date, now: TimeOfDay) -> TimeOfDay? {
  claim (result is not none) == is_open(hours, date, now)
  claim if result is some(closes) {
    now < closes and not is_open(hours, date, closes) and every at: TimeOfDay {
      if now <= at < closes { is_open(hours, date, at) }
    }
  }

  var until = now
  while hours.first_where(it => it.falls_on(date) and it.opens <= until < it.closes)
      is some(found) {
    invariant now <= until and every at: TimeOfDay {
      if now <= at < until { is_open(hours, date, at) }
    }

    until = found.closes
  }

  if now < until { until } else { none }
}

spec fn is_open(hours: [Opening], date: Date, at: TimeOfDay) -> Bool {
  any opening in hours {
    opening.falls_on(date) and opening.opens <= at < opening.closes
  }
}

// An opening on one particular date.
pub data Session { date: Date, opens: TimeOfDay, closes: TimeOfDay }
  where opens < closes, "The closing time has to be after the opening time."

// A monthly opening comes round again within five weeks.
const longest_gap_days = 35

// Returns the first session that starts after `now`.
pub fn next_session(hours: [Opening], today: Date, now: TimeOfDay) -> Session? {
  claim if result is some(session) {
    (today < session.date or (today == session.date and now < session.opens))
      and any opening in hours {
        opening.falls_on(session.date)
          and opening.opens == session.opens
          and opening.closes == session.closes
      }
  }

  // No opening starts sooner.
  claim if result is some(session) {
    every opening in hours {
      every ahead in 0..=longest_gap_days {
        if today.plus_days(ahead) is some(date)
            and opening.falls_on(date)
            and (ahead > 0 or now < opening.opens) {
          session.date < date or (session.date == date and session.opens <= opening.opens)
        }
      }
    }
  }

  for days_ahead in 0..=longest_gap_days {
    date = try today.plus_days(days_ahead)
    to_come = hours.filter(it => it.falls_on(date) and (days_ahead > 0 or now < it.opens))
    if to_come.min_by(it => it.opens) is some(first) {
      return Session { date, opens: first.opens, closes: first.closes }
    }
  }

  none
}
