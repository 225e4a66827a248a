// What's still true of the last answer to a search. The server only sends what's trustworthy, but a
// phone that has lost its signal goes on showing that answer. So the page tests the deadlines too,
// and whether an opening has ended.
import locale
import time { Date, TimeOfDay }
import zone { LocalTime }
import ../../share/schedule { Schedule, When }
import ../../src/directory { Calendar, Found }
import ../../src/listing { Listing }
import ./clock

pub helper still_true(found: Found) {
  live in_date =
    found.listings.filter(it => clock.now < it.hours.deadline and clock.now < it.address.deadline)

  live local = found.calendar.map(calendar => pantries_time(calendar, clock.now))

  pub live listings =
    @in_date.filter(it => is_still_found(it, When(found.day, date: found.date), @local))

  pub live hidden_count = found.hidden_count + found.listings.size - @in_date.size

  // The pantries' date, or none until there's a time zone.
  pub live today: Date? = @local?.date
}

// Returns what the pantries' calendar and clocks show, which may not be what this phone's do.
// That's never before the day that the server named, which stands in if the browser doesn't know
// the zone.
fn pantries_time(calendar: Calendar, now: Moment) -> LocalTime {
  day_began = LocalTime { date: calendar.today, time: TimeOfDay.from_ms_since_midnight(0) }
  offset = locale.utc_offset(now, zone: calendar.time_zone) else return day_began
  local = LocalTime { date: time.date(now + offset), time: time.time_of_day(now + offset) }
  if local.date < calendar.today { day_began } else { local }
}

fn is_still_found(listing: Listing, when: When, local: LocalTime?) -> Bool {
  now = local else return true
  schedule = Schedule { hours: listing.hours.value, special_dates: listing.special_dates, when }
  schedule.is_found(now.date, now.time)
}
