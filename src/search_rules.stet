// What the claims about the visitors' search mean. These say each rule afresh from the saved
// fields, with none of the functions that apply it.
import time
import zone { LocalTime, Zone }
import ../share/freshness { Days, Standing, TrustPeriods }
import ../share/hours { Opening, Session, Weekday }
import ./listing { Listing, Published, Status }
import ./pantry { Pantry, Tracked }
import ./state { State }

pub spec fn is_showable(saved: Pantry, periods: TrustPeriods, now: Moment) -> Bool {
  not saved.is_retired
    and is_in_date(saved.hours.standing, periods.hours, now)
    and is_in_date(saved.address.standing, periods.address, now)
}

pub spec fn shown_rows(db: State, now: Moment) -> [(Text, Pantry)] {
  db.pantries.entries().filter(((_, saved)) => is_showable(saved, db.periods, now))
}

spec fn is_in_date(standing: Standing, days: Days, now: Moment) -> Bool {
  standing is :confirmed(at) and at - 1h <= now < at + 24h * days
}

pub spec fn fits(saved: Pantry, neighborhood_id: Text?, day: Weekday?) -> Bool {
  (if neighborhood_id is some(chosen) { saved.profile.neighborhood_id == chosen })
    and (if day is some(chosen) {
      any opening in saved.hours.value { opening.day == chosen }
    })
}

// Whether visitors may see that pantry, and this listing is a true one. It leaves out the status.
pub spec fn is_true_listing(shown: Listing, saved: Pantry, db: State, now: Moment) -> Bool {
  is_showable(saved, db.periods, now)
    and shown.name == saved.profile.name
    and shown.visitor_note == saved.profile.visitor_note
    and db.neighborhoods.row(saved.profile.neighborhood_id)?.name == shown.neighborhood
    and is_safe_to_show(shown.hours, saved.hours, db.periods.hours, now)
    and is_safe_to_show(shown.address, saved.address, db.periods.address, now)
    and match shown.phone {
      some(phone) => is_safe_to_show(phone, saved.phone, db.periods.phone, now)
      none => not is_in_date(saved.phone.standing, db.periods.phone, now)
    }
}

spec fn is_safe_to_show<T: Equal>(
  shown: Published<T>,
  saved: Tracked<T>,
  days: Days,
  now: Moment,
) -> Bool {
  saved.standing is :confirmed(at)
    and at - 1h <= now < at + 24h * days
    and shown.value == saved.value
    and shown.confirmed_at == at
    and shown.aging_from == at + 16h * days
    and shown.deadline == at + 24h * days
    and shown.is_aging == (now >= at + 16h * days)
}

// ## Open now

// Whether it says "Open now" just when the pantry is, and names a real closing or opening time.
pub spec fn is_true_status(
  status: Status?,
  hours: [Opening],
  day: Weekday?,
  local_zone: Zone,
  now: Moment,
) -> Bool {
  local = local_zone.to_local(now)
  shown = status else return not is_open_at(hours, day, local)
  match shown.door {
    :open(until) => stays_open(hours, day, local_zone, now, shown.good_until)
      and closes_at(hours, day, local, until)
    :opens(session, days_ahead) => not is_open_at(hours, day, local)
      and days_ahead == time.days_between(local.date, session.date)
      and is_to_come(session, local)
      and any opening in hours {
        is_on(opening, day, session.date)
          and opening.opens == session.opens
          and opening.closes == session.closes
      }
  }
}

// Whether an opening only goes without a caution if it starts before the hours' deadline, and only
// has one if it's still to come at the last moment before that.
pub spec fn is_true_caution(
  status: Status?,
  deadline: Moment,
  local_zone: Zone,
  now: Moment,
) -> Bool {
  shown = status else return true
  :opens(session, _) = shown.door else return not shown.is_too_far_ahead
  if shown.is_too_far_ahead {
    is_to_come(session, local_zone.to_local(deadline - 1us))
  } else {
    if now < deadline {
      any at: Moment {
        now <= at < deadline and not is_to_come(session, local_zone.to_local(at))
      }
    }
  }
}

spec fn is_to_come(session: Session, local: LocalTime) -> Bool {
  local.date < session.date or (local.date == session.date and local.time < session.opens)
}

// Whether it's open from now until that time, and is shut then. Openings may touch or overlap, and
// a closing time that's too early would keep people at home.
spec fn closes_at(
  hours: [Opening],
  day: Weekday?,
  local: LocalTime,
  until: time.TimeOfDay,
) -> Bool {
  local.time < until
    and not is_open_on(hours, day, local.date, until)
    and every later: time.TimeOfDay {
      if local.time <= later < until { is_open_on(hours, day, local.date, later) }
    }
}

// This is the harm: a page goes on saying "Open now" until `end`, and the door mustn't be locked by
// then. The calendar ends in the year 9999, so this says nothing of a clock that's outside 1970 to
// 9892.
spec fn stays_open(
  hours: [Opening],
  day: Weekday?,
  local_zone: Zone,
  now: Moment,
  end: Moment,
) -> Bool {
  if 0 <= now.ms() < 250_000_000_000_000 {
    now < end and every later: Moment {
      if now <= later < end { is_open_at(hours, day, local_zone.to_local(later)) }
    }
  }
}

spec fn is_open_at(hours: [Opening], day: Weekday?, local: LocalTime) -> Bool {
  is_open_on(hours, day, local.date, local.time)
}

spec fn is_open_on(hours: [Opening], day: Weekday?, date: time.Date, at: time.TimeOfDay) -> Bool {
  any opening in hours {
    is_on(opening, day, date) and opening.opens <= at < opening.closes
  }
}

// If a visitor has asked about one weekday, only that day's openings count.
spec fn is_on(opening: Opening, day: Weekday?, date: time.Date) -> Bool {
  (day is none or day == opening.day) and opening.falls_on(date)
}
