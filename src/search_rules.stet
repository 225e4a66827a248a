// What the claims about the visitors' search mean. These say each rule afresh from the saved
// fields, with none of the functions that apply it.
import time
import tzdata
import zone { LocalTime, Zone }
import ../share/freshness { Days, Standing, TrustPeriods }
import ../share/hours { Session, Weekday }
import ../share/schedule { Schedule, When }
import ../share/special_dates { SpecialDate, has_closing_on }
import ./listing { Listing, Published, Status }
import ./pantry { Pantry, Tracked }
import ./state { State }

pub spec fn is_showable(saved: Pantry, periods: TrustPeriods, now: Moment) -> Bool {
  not saved.is_retired
    and is_in_date(saved.hours.standing, periods.hours, now)
    and is_in_date(saved.address.standing, periods.address, now)
}

pub spec fn shown_rows(db: State, now: Moment) -> [(Text, Pantry)] {
  db.pantries.entries().filter(((_, saved)) => is_showable(saved, db.periods, now))
}

spec fn is_in_date(standing: Standing, days: Days, now: Moment) -> Bool {
  standing is :confirmed(at) and at - 1h <= now < at + 24h * days
}

pub spec fn is_near(saved: Pantry, neighborhood_id: Text?) -> Bool {
  if neighborhood_id is some(chosen) { saved.profile.neighborhood_id == chosen }
}

pub spec fn asked_about(day: Weekday?, date: time.Date?) -> When {
  if date is some(chosen) { return :date(chosen) }
  match day {
    some(chosen) => :weekday(chosen)
    none => :any_day
  }
}

// Without a time zone, there are no special dates and no search by date.
pub spec fn fits(schedule: Schedule, local_zone: Zone?, now: Moment) -> Bool {
  local = local_zone.map(it => it.to_local(now))
  match schedule.when {
    :any_day => true
    :weekday(day) => (any opening in schedule.hours { opening.day == day })
      or (local is some(clocks) and any special in schedule.special_dates {
        special is :one_off(session)
          and session.date.weekday() == Int(day) + 1
          and is_still_on(session, clocks)
          and not has_closing_on(schedule.special_dates, session.date)
      })
    :date(date) => local is some(clocks)
      and time.days_between(clocks.date, date) <= 180
      and any session: Session {
        schedule.has_session(session) and is_still_on(session, clocks)
      }
  }
}

pub spec fn zone_of(db: State) -> Zone? {
  if db.time_zone is some(name) { tzdata.load(name) } else { none }
}

pub spec fn today_of(db: State, now: Moment) -> time.Date? {
  opaque

  (try zone_of(db)).to_local(now).date
}

pub spec fn schedule_of(saved: Pantry, when: When) -> Schedule {
  Schedule { hours: saved.hours.value, special_dates: saved.special_dates, when }
}

spec fn is_still_on(session: Session, local: LocalTime) -> Bool {
  local.date < session.date or (local.date == session.date and local.time < session.closes)
}

// Whether visitors may see that pantry, and this listing is a true one. It leaves out the status
// and the special dates.
pub spec fn is_true_listing(shown: Listing, saved: Pantry, db: State, now: Moment) -> Bool {
  is_showable(saved, db.periods, now)
    and shown.name == saved.profile.name
    and shown.visitor_note == saved.profile.visitor_note
    and db.neighborhoods.row(saved.profile.neighborhood_id)?.name == shown.neighborhood
    and is_safe_to_show(shown.hours, saved.hours, db.periods.hours, now)
    and is_safe_to_show(shown.address, saved.address, db.periods.address, now)
    and match shown.phone {
      some(phone) => is_safe_to_show(phone, saved.phone, db.periods.phone, now)
      none => not is_in_date(saved.phone.standing, db.periods.phone, now)
    }
}

spec fn is_safe_to_show<T: Equal>(
  shown: Published<T>,
  saved: Tracked<T>,
  days: Days,
  now: Moment,
) -> Bool {
  saved.standing is :confirmed(at)
    and at - 1h <= now < at + 24h * days
    and shown.value == saved.value
    and shown.confirmed_at == at
    and shown.aging_from == at + 16h * days
    and shown.deadline == at + 24h * days
    and shown.is_aging == (now >= at + 16h * days)
}

// Whether its status and its special dates are true. It has neither without a time zone.
pub spec fn has_true_outlook(
  shown: Listing,
  schedule: Schedule,
  local_zone: Zone?,
  now: Moment,
) -> Bool {
  known = local_zone else return shown.status is none and shown.special_dates.is_empty()
  is_true_status(shown.status, schedule, known, now)
    and is_true_caution(shown.status, shown.hours.deadline, known, now)
    and is_never_open_when_closed(shown.status, schedule.special_dates, known, now)
    and are_true_special_dates(
      shown.special_dates,
      schedule.special_dates,
      known.to_local(now).date,
    )
}

// ## Open now

// Whether it says "Open now" just when the pantry is, and names a real closing or opening time.
pub spec fn is_true_status(
  status: Status?,
  schedule: Schedule,
  local_zone: Zone,
  now: Moment,
) -> Bool {
  local = local_zone.to_local(now)
  shown = status else return not is_open_at(schedule, local)
  match shown.door {
    :open(until) =>
      stays_open(schedule, local_zone, now, shown.good_until) and closes_at(schedule, local, until)
    :opens(session, days_ahead) => not is_open_at(schedule, local)
      and days_ahead == time.days_between(local.date, session.date)
      and is_to_come(session, local)
      and schedule.has_session(session)
  }
}

// Whether an opening only goes without a caution if it starts before the hours' deadline, and only
// has one if it's still to come at the last moment before that.
pub spec fn is_true_caution(
  status: Status?,
  deadline: Moment,
  local_zone: Zone,
  now: Moment,
) -> Bool {
  shown = status else return true
  :opens(session, _) = shown.door else return not shown.is_too_far_ahead
  if shown.is_too_far_ahead {
    is_to_come(session, local_zone.to_local(deadline - 1us))
  } else {
    if now < deadline {
      any at: Moment {
        now <= at < deadline and not is_to_come(session, local_zone.to_local(at))
      }
    }
  }
}

spec fn is_to_come(session: Session, local: LocalTime) -> Bool {
  local.date < session.date or (local.date == session.date and local.time < session.opens)
}

// Whether it's open from now until that time, and is shut then. Openings may touch or overlap, and
// a closing time that's too early would keep people at home.
spec fn closes_at(schedule: Schedule, local: LocalTime, until: time.TimeOfDay) -> Bool {
  local.time < until and not schedule.is_open(local.date, until) and every later: time.TimeOfDay {
    if local.time <= later < until { schedule.is_open(local.date, later) }
  }
}

// This is the harm: a page goes on saying "Open now" until `end`, and the door mustn't be locked by
// then. The calendar ends in the year 9999, so this says nothing of a clock that's outside 1970 to
// 9892.
spec fn stays_open(schedule: Schedule, local_zone: Zone, now: Moment, end: Moment) -> Bool {
  if 0 <= now.ms() < 250_000_000_000_000 {
    now < end and every later: Moment {
      if now <= later < end { is_open_at(schedule, local_zone.to_local(later)) }
    }
  }
}

spec fn is_open_at(schedule: Schedule, local: LocalTime) -> Bool {
  schedule.is_open(local.date, local.time)
}

// ## Special dates

// Whether it has just the saved ones that aren't over or cancelled, earliest first.
pub spec fn are_true_special_dates(
  listed: [SpecialDate],
  saved: [SpecialDate],
  today: time.Date,
) -> Bool {
  (every special: SpecialDate {
    listed.has(special)
      == (saved.has(special) and match special {
        :closing(closing) => today <= closing.last
        :one_off(session) => today <= session.date and not has_closing_on(saved, session.date)
      })
  })
    and every later in 0..listed.size {
      every earlier in 0..later { starts_on(listed[earlier]) <= starts_on(listed[later]) }
    }
}

spec fn starts_on(special: SpecialDate) -> time.Date {
  match special {
    :closing(closing) => closing.first
    :one_off(session) => session.date
  }
}

// "Open now" is held to this for as long as a page may go on saying it, in the same years as above.
pub spec fn is_never_open_when_closed(
  status: Status?,
  special_dates: [SpecialDate],
  local_zone: Zone,
  now: Moment,
) -> Bool {
  shown = status else return true
  match shown.door {
    :opens(session, _) => not has_closing_on(special_dates, session.date)
    :open(_) => if 0 <= now.ms() < 250_000_000_000_000 {
      every later: Moment {
        if now <= later < shown.good_until {
          not has_closing_on(special_dates, local_zone.to_local(later).date)
        }
      }
    }
  }
}
