// A pantry's opening hours, by the clock on its own wall.
import time { Date, TimeOfDay }

pub table Weekday | label: Str  | short_label: Str {
  monday          | "Monday"    | "Mon"
  tuesday         | "Tuesday"   | "Tue"
  wednesday       | "Wednesday" | "Wed"
  thursday        | "Thursday"  | "Thu"
  friday          | "Friday"    | "Fri"
  saturday        | "Saturday"  | "Sat"
  sunday          | "Sunday"    | "Sun"
}

pub fn weekday_of(date: Date) -> Weekday { Weekday.all[date.weekday() - 1] }

// Many pantries open only in some weeks of the month, such as on its second and fourth Saturdays.
pub table Weeks     | label: Str {
  weekly            | "Every"
  first             | "1st"
  second            | "2nd"
  third             | "3rd"
  fourth            | "4th"
  last              | "Last"
  first_and_third   | "1st and 3rd"
  second_and_fourth | "2nd and 4th"
}

fn Weeks.includes(self, date: Date) -> Bool {
  nth = date.day.ceil_div(7)
  match self {
    :weekly => true
    :first => nth == 1
    :second => nth == 2
    :third => nth == 3
    :fourth => nth == 4
    :last => date.day + 7 > time.days_in_month(date.year, date.month)
    :first_and_third => nth == 1 or nth == 3
    :second_and_fourth => nth == 2 or nth == 4
  }
}

pub data Opening { weeks: Weeks = :weekly, day: Weekday, opens: TimeOfDay, closes: TimeOfDay }
  where opens < closes, "The closing time has to be after the opening time."

pub const max_openings = 21

pub type Hours = List<Opening>
  where 1 <= it.size <= max_openings, "Give from 1 to 21 opening times."

pub fn Opening.falls_on(self, date: Date) -> Bool {
  // Every claim about being open rests on this, so it's said again in days of the month.
  claim result
    == (Int(@day) + 1 == date.weekday() and match @weeks {
      :weekly => true
      :first => date.day <= 7
      :second => 8 <= date.day <= 14
      :third => 15 <= date.day <= 21
      :fourth => 22 <= date.day <= 28
      :last => time.days_in_month(date.year, date.month) - date.day < 7
      :first_and_third => date.day <= 7 or 15 <= date.day <= 21
      :second_and_fourth => 8 <= date.day <= 14 or 22 <= date.day <= 28
    })

  @day == weekday_of(date) and @weeks.includes(date)
}

pub fn has_opening_on(hours: [Opening], day: Weekday) -> Bool { hours.any(it => it.day == day) }

pub fn in_week_order(hours: Hours) -> Hours {
  claim is_permutation(result, hours)

  Hours.of(hours.sorted_by(it => (Int(it.day), it.opens, it.closes, Int(it.weeks))))
    else panic("sorting keeps the size")
}

// An opening on one particular date.
pub data Session { date: Date, opens: TimeOfDay, closes: TimeOfDay }
  where opens < closes, "The closing time has to be after the opening time."

pub fn Session.has_ended(self, today: Date, now: TimeOfDay) -> Bool {
  @date < today or (@date == today and @closes <= now)
}
