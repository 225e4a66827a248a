// How hours, dates and calls are put into words.
import locale
import messages { DateStyle }
import time
import ../../share/hours { Opening }
import ../../share/special_dates { SpecialDate }
import ../../src/call_sheet { Event }

pub fn days_of(opening: Opening) -> Text {
  match opening.weeks {
    :weekly => "{opening.day.label}s"
    :first_and_third | :second_and_fourth => "{opening.weeks.label} {opening.day.label}s"
    else => "{opening.weeks.label} {opening.day.label} of the month"
  }
}

pub fn times_of(opens: time.TimeOfDay, closes: time.TimeOfDay) -> Text {
  "{locale.time(opens)} – {locale.time(closes)}"
}

pub fn day_and_date(date: time.Date) -> Text {
  "{locale.date(date, :weekday)}, {locale.date(date, :month_and_day)}"
}

pub fn special_date_text(special: SpecialDate, always_has_years: Bool = false) -> Text {
  has_years = always_has_years or special.first_day().year != special.last_day().year
  style: DateStyle = if has_years { :medium } else { :month_and_day }
  match special {
    :closing(closing) => {
      var text: Text = "Closed {locale.date(closing.first, style)}"
      if closing.last != closing.first { text.add(" to {locale.date(closing.last, style)}") }
      if not closing.reason.is_blank() { text.add(": {closing.reason}") }
      text
    }
    :one_off(session) =>
      "{locale.date(session.date, style)} only: {times_of(session.opens, session.closes)}"
  }
}

// Trust periods are set in days, so this counts in those, and never rounds to weeks or months.
pub fn day_from_now(at: Moment, now: Moment) -> Text {
  (some(today), some(day)) =
    (locale.local_date(now), locale.local_date(at)) else return "on {locale.moment_date(at)}"
  days = time.days_between(today, day)
  match days {
    0 => "today"
    1 => "tomorrow"
    -1 => "yesterday"
    else => if days < 0 { "{-days} days ago" } else { "in {days} days" }
  }
}

// This follows the name of whoever did it.
pub fn event_text(event: Event) -> Text {
  match event {
    :confirmed(detail) => "confirmed the {detail.noun}"
    :corrected(_, now) => "corrected the {now.detail().noun}"
    :doubted(detail) => "marked the {detail.noun} as doubtful"
    :no_answer => "got no answer"
    :noted(_) => "left a note"
    :added(:closing(_)) => "added a closing"
    :added(:one_off(_)) => "added one-off hours"
    :removed(:closing(_)) => "removed a closing"
    :removed(:one_off(_)) => "removed one-off hours"
  }
}
