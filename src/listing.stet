// What a visitor is told about one pantry.
import time
import zone { LocalTime, Zone }
import ../share/details { Address, Phone }
import ../share/freshness { Days, TrustPeriods, fresh_for }
import ../share/hours { Hours, Session, has_opening_on }
import ../share/schedule { Schedule, When }
import ../share/special_dates { SpecialDate, upcoming }
import ./pantry { Pantry, Tracked }
import ./search_rules {
  are_true_special_dates, fits, has_true_outlook, is_never_open_when_closed, is_true_caution,
  is_true_status, schedule_of,
}

// A detail that's fit to show. It has its later dates too, for a page that can't reach the server
// by then.
pub data Published<T> {
  value: T,
  is_aging: Bool,
  confirmed_at: Moment,
  aging_from: Moment,
  deadline: Moment,
}

pub type Door = open(until: time.TimeOfDay) | opens(session: Session, days_ahead: Int)

// Whether the pantry is open, or when it next will be. That's out of date from `good_until` on.
// `is_too_far_ahead` says that its next opening starts at or after the hours' deadline.
pub data Status { door: Door, good_until: Moment, is_too_far_ahead: Bool = false }

// It has no special dates and no status until a coordinator has chosen the pantries' time zone.
pub data Listing {
  key id: Text,
  name: Text,
  neighborhood: Text,
  visitor_note: Text,
  hours: Published<Hours>,
  special_dates: List<SpecialDate>,  // those that aren't over or cancelled, earliest first
  address: Published<Address>,
  phone: Published<Phone>?,
  status: Status? = none,
}

// Returns none for a pantry that visitors mustn't see, or that the search doesn't find.
pub fn listing_for(
  id: Str,
  pantry: Pantry,
  neighborhood: Str,
  periods: TrustPeriods,
  when: When,
  local_zone: Zone?,
  now: Moment,
) -> Listing? {
  claim (result is not none)
    == (pantry.is_trustworthy(periods, now) and fits(schedule_of(pantry, when), local_zone, now))
  claim if result is some(found) {
    found.id == id and has_true_outlook(found, schedule_of(pantry, when), local_zone, now)
  }

  if pantry.is_retired { return none }
  hours = try published(pantry.hours, periods.hours, now)
  schedule = Schedule { hours: pantry.hours.value, special_dates: pantry.special_dates, when }
  Outlook { special_dates, status } =
    take (try outlook_for(schedule, hours.deadline, local_zone, now))
  Listing {
    id,
    name: pantry.profile.name,
    neighborhood,
    visitor_note: pantry.profile.visitor_note,
    hours,
    special_dates,
    address: try published(pantry.address, periods.address, now),
    phone: published(pantry.phone, periods.phone, now),
    status,
  }
}

// The part of a listing that goes by the pantries' calendar and clocks.
data Outlook { special_dates: List<SpecialDate>, status: Status? }

// Returns none if the search doesn't find the pantry. `deadline` is that of its hours.
fn outlook_for(schedule: Schedule, deadline: Moment, local_zone: Zone?, now: Moment) -> Outlook? {
  claim (result is not none) == fits(schedule, local_zone, now)
  claim if result is some(found) {
    if local_zone is some(known) {
      is_true_status(found.status, schedule, known, now)
        and is_true_caution(found.status, deadline, known, now)
        and is_never_open_when_closed(found.status, schedule.special_dates, known, now)
        and are_true_special_dates(
          found.special_dates,
          schedule.special_dates,
          known.to_local(now).date,
        )
    } else {
      found.status is none and found.special_dates.is_empty()
    }
  }

  local = local_zone else {
    is_found = match schedule.when {
      :any_day => true
      :weekday(day) => has_opening_on(schedule.hours, day)
      :date(_) => false
    }

    return if is_found { Outlook { special_dates: [], status: none } } else { none }
  }

  LocalTime { date: today, time: time_of_day } = local.to_local(now)
  if not schedule.is_found(today, time_of_day) { return none }
  Outlook {
    special_dates: upcoming(schedule.special_dates, today)
      .filter(it => not it.is_cancelled_by(schedule.special_dates)),
    status: status_of(schedule, deadline, local, now),
  }
}

fn published<T: Copy + Owned>(detail: Tracked<T>, days: Days, now: Moment) -> Published<T>? {
  trust = detail.standing.trust(days, now)
  if not trust.freshness.is_trustworthy() { return none }
  confirmed_at = try trust.confirmed_at
  Published {
    value: detail.value,
    is_aging: trust.freshness is :aging,
    confirmed_at,
    aging_from: confirmed_at + fresh_for(days),
    deadline: try trust.deadline,
  }
}

pub fn status_of(schedule: Schedule, deadline: Moment, local_zone: Zone, now: Moment) -> Status? {
  claim is_true_status(result, schedule, local_zone, now)
  claim is_true_caution(result, deadline, local_zone, now)

  local = local_zone.to_local(now)
  if schedule.open_until(local.date, local.time) is some(closes) {
    good_until = no_later_than(local_zone, now, 1ms * closes.ms_since_midnight())
    return Status { door: :open(closes), good_until }
  }

  session = try schedule.next_session(local.date, local.time)
  days_ahead = time.days_between(local.date, session.date)
  lasts = if days_ahead == 0 { 1ms * session.opens.ms_since_midnight() } else { 24h }
  Status {
    door: :opens(session, days_ahead),
    good_until: no_later_than(local_zone, now, lasts),
    is_too_far_ahead: not starts_before(session, deadline, local_zone, now),
  }
}

// Whether the pantry's clocks will reach the session's start before `deadline`. If they go back
// first, the latest time that they show may be just before they do.
fn starts_before(session: Session, deadline: Moment, local_zone: Zone, now: Moment) -> Bool {
  change = min(deadline, local_zone.next_change(now) else deadline)
  [deadline, change].any(end => {
    latest = local_zone.to_local(end - 1us)
    (session.date, session.opens) <= (latest.date, latest.time)
  })
}

// Returns when today's clocks will show `time_of_day`. If they go forward or back before that, it
// returns the moment when they do, since counting the hours would then be an hour out.
fn no_later_than(local_zone: Zone, now: Moment, time_of_day: Duration) -> Moment {
  midnight = now.round_down(1ms) - 1ms * local_zone.to_local(now).time.ms_since_midnight()
  counted = midnight + time_of_day
  min(counted, local_zone.next_change(now) else counted)
}
