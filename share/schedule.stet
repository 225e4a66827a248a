// When a pantry is really open, once its special dates are laid over its usual hours.
import time { Date, TimeOfDay }
import ./hours { Opening, Session, Weekday, has_opening_on, weekday_of }
import ./special_dates { SpecialDate, has_closing_on, is_closed, is_too_far_off }

// The dates that a visitor has asked about.
pub type When = any_day | weekday(Weekday) | date(Date)

// From a page's address or a request, which can have both. A date takes the place of a weekday.
pub fn When.new(day: Weekday?, date: Date? = none) -> When {
  match (day, date) {
    (_, some(chosen)) => :date(chosen)
    (some(chosen), none) => :weekday(chosen)
    (none, none) => :any_day
  }
}

pub fn When.chosen_weekday(self) -> Weekday? {
  if self is :weekday(day) { day } else { none }
}

pub fn When.chosen_date(self) -> Date? {
  if self is :date(date) { date } else { none }
}

fn When.includes(self, date: Date) -> Bool {
  match self {
    :any_day => true
    :weekday(day) => day == weekday_of(date)
    :date(chosen) => chosen == date
  }
}

// Only the openings on the dates that `when` includes count.
pub data Schedule { hours: [Opening], special_dates: [SpecialDate] = [], when: When = :any_day }

fn Schedule.sessions_on(self, date: Date) -> List<Session> {
  claim every session: Session {
    result.has(session) == (session.date == date and @has_session(session))
  }

  if not @when.includes(date) or is_closed(@special_dates, date) { return [] }
  one_offs = @special_dates.filter_map(it => if it is :one_off(session) and session.date == date {
    some(session)
  } else {
    none
  })

  if not one_offs.is_empty() { return one_offs }
  @hours
    .filter(it => it.falls_on(date))
    .map(it => Session { date, opens: it.opens, closes: it.closes })
}

// Whether a search finds the pantry. Its usual hours count for a weekday even during a closing.
pub fn Schedule.is_found(self, today: Date, now: TimeOfDay) -> Bool {
  match @when {
    :any_day => true
    :weekday(day) => has_opening_on(@hours, day) or @special_dates.any(it => {
      it is :one_off(session)
        and weekday_of(session.date) == day
        and not session.has_ended(today, now)
        and not it.is_cancelled_by(@special_dates)
    })
    :date(date) =>
      not is_too_far_off(date, today) and @sessions_on(date).any(it => not it.has_ended(today, now))
  }
}

// Returns when the pantry closes, or none if it isn't open at that time. If one opening runs into
// another, it closes at the end of the last.
pub fn Schedule.open_until(self, date: Date, now: TimeOfDay) -> TimeOfDay? {
  claim (result is not none) == @is_open(date, now)
  claim if result is some(closes) {
    now < closes and not @is_open(date, closes) and every at: TimeOfDay {
      if now <= at < closes { @is_open(date, at) }
    }
  }

  sessions = @sessions_on(date)
  var until = now
  while sessions.first_where(it => it.opens <= until < it.closes) is some(found) {
    invariant now <= until and every at: TimeOfDay {
      if now <= at < until { @is_open(date, at) }
    }

    until = found.closes
  }

  if now < until { until } else { none }
}

// A monthly opening comes round again within five weeks.
const longest_gap_days = 35

// Returns the first session that starts after `now`.
pub fn Schedule.next_session(self, today: Date, now: TimeOfDay) -> Session? {
  claim if result is some(session) { @has_session(session) and is_to_come(session, today, now) }

  // No opening starts sooner.
  claim if result is some(session) {
    every other: Session {
      if @has_session(other) and is_to_come(other, today, now) {
        session.date < other.date or (session.date == other.date and session.opens <= other.opens)
      }
    }
  }

  (nearest, furthest) = @days_to_try(today)
  for days_ahead in nearest..=furthest {
    invariant every other: Session {
      if @has_session(other) and is_to_come(other, today, now) {
        time.days_between(today, other.date) >= days_ahead
      }
    }

    date = try today.plus_days(days_ahead)
    to_come = @sessions_on(date).filter(it => days_ahead > 0 or now < it.opens)
    if to_come.min_by(it => it.opens) is some(first) { return first }
  }

  none
}

// Returns how soon and how late the next session can be, in days from today.
fn Schedule.days_to_try(self, today: Date) -> (Int, Int) {
  if @when is :date(date) {
    days_ahead = time.days_between(today, date)
    return (max(days_ahead, 0), days_ahead)
  }

  last_special = max(today, @special_dates.map(it => it.last_day()).max() else today)
  (0, time.days_between(today, last_special) + longest_gap_days)
}

// ## What the claims mean

spec fn is_to_come(session: Session, today: Date, now: TimeOfDay) -> Bool {
  today < session.date or (today == session.date and now < session.opens)
}

pub spec fn Schedule.is_open(self, date: Date, at: TimeOfDay) -> Bool {
  any session: Session {
    @has_session(session) and session.date == date and session.opens <= at < session.closes
  }
}

// Whether the pantry has that opening, on a date that was asked about. Every claim about being open
// rests on this, so it uses none of the functions above.
pub spec fn Schedule.has_session(self, session: Session) -> Bool {
  is_asked_about = match @when {
    :any_day => true
    :weekday(day) => Int(day) + 1 == session.date.weekday()
    :date(date) => date == session.date
  }

  is_replaced = any special in @special_dates {
    special is :one_off(other) and other.date == session.date
  }

  is_usual = any opening in @hours {
    opening.falls_on(session.date)
      and opening.opens == session.opens
      and opening.closes == session.closes
  }

  is_asked_about
    and not has_closing_on(@special_dates, session.date)
    and if is_replaced { @special_dates.has(:one_off(session)) } else { is_usual }
}
