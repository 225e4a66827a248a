// How hours, dates and calls are put into words.
import locale
import time
import ../../share/hours { Opening }
import ../../src/call_sheet { Event }

pub fn days_of(opening: Opening) -> Text {
  match opening.weeks {
    :weekly => "{opening.day.label}s"
    :first_and_third | :second_and_fourth => "{opening.weeks.label} {opening.day.label}s"
    else => "{opening.weeks.label} {opening.day.label} of the month"
  }
}

pub fn times_of(opening: Opening) -> Text {
  "{locale.time(opening.opens)} – {locale.time(opening.closes)}"
}

// Trust periods are set in days, so this counts in those, and never rounds to weeks or months.
pub fn day_from_now(at: Moment, now: Moment) -> Text {
  (some(today), some(day)) =
    (locale.local_date(now), locale.local_date(at)) else return "on {locale.moment_date(at)}"
  days = time.days_between(today, day)
  match days {
    0 => "today"
    1 => "tomorrow"
    -1 => "yesterday"
    else => if days < 0 { "{-days} days ago" } else { "in {days} days" }
  }
}

// This follows the name of whoever did it.
pub fn event_text(event: Event) -> Text {
  match event {
    :confirmed(detail) => "confirmed the {detail.noun}"
    :corrected(_, now) => "corrected the {now.detail().noun}"
    :doubted(detail) => "marked the {detail.noun} as doubtful"
    :no_answer => "got no answer"
    :noted(_) => "left a note"
    :added(:closing(_)) => "added a closing"
    :added(:one_off(_)) => "added one-off hours"
    :removed(:closing(_)) => "removed a closing"
    :removed(:one_off(_)) => "removed one-off hours"
  }
}
