// The visitors' search.
import time { Date }
import unicode
import server/backend { Now }
import ../share/hours { Weekday }
import ../share/schedule { When }
import ./access
import ./listing { Listing }
import ./search_rules {
  asked_about, fits, are_true_special_dates, is_near, is_never_open_when_closed, is_showable,
  is_true_caution, is_true_listing, is_true_status, schedule_of, zone_of,
}
import ./state { State }

pub data Calendar { time_zone: Text, today: Date }

pub data Found {
  // The request that this answers. A page still has the last answer while it waits for the next.
  neighborhood_id: Text? = none,
  day: Weekday? = none,
  date: Date? = none,

  calendar: Calendar? = none,  // none until there's a time zone
  listings: List<Listing>,
  hidden_count: Int,  // on any day, since a hidden pantry's hours may be wrong
}

export query search(
  db: State,
  now: Now,
  neighborhood_id: Text?,
  day: Weekday?,
  date: Date? = none,
) -> Found by anyone {
  claim succeeds
    and result.neighborhood_id == neighborhood_id
    and result.day == day
    and result.date == date

  // It returns every pantry that fits the search and may be shown, just once, and no other.
  claim succeeds and every shown in result.listings {
    db.pantries.row(shown.id) is some(saved)
      and is_near(saved, neighborhood_id)
      and fits(schedule_of(saved, asked_about(day, date)), zone_of(db), now)
      and is_true_listing(shown, saved, db, now)
  }

  claim succeeds and every (id, saved) in db.pantries.entries() {
    if is_showable(saved, db.periods, now)
        and is_near(saved, neighborhood_id)
        and fits(schedule_of(saved, asked_about(day, date)), zone_of(db), now) {
      any shown in result.listings { shown.id == id }
    }
  }

  claim succeeds and result.listings.all_distinct(shown => shown.id)
  claim succeeds
    and result.hidden_count == db.pantries.entries().count(((_, saved)) => {
      not saved.is_retired
        and not is_showable(saved, db.periods, now)
        and is_near(saved, neighborhood_id)
    })

  // Each status goes by the pantries' own clocks, and isn't guessed if their time zone isn't known.
  claim succeeds and every shown in result.listings {
    if zone_of(db) is some(local) {
      db.pantries.row(shown.id) is some(saved)
        and is_true_status(shown.status, schedule_of(saved, asked_about(day, date)), local, now)
        and is_true_caution(shown.status, shown.hours.deadline, local, now)
        and are_true_special_dates(
          shown.special_dates,
          saved.special_dates,
          local.to_local(now).date,
        )
    } else {
      shown.status is none and shown.special_dates.is_empty()
    }
  }

  // The harm is that a family is sent to a pantry on a day that it has said it's shut.
  claim succeeds and every shown in result.listings {
    if db.pantries.row(shown.id) is some(saved) and zone_of(db) is some(local) {
      is_never_open_when_closed(shown.status, saved.special_dates, local, now)
    }
  }

  // Those that are open come before all that open later.
  claim succeeds and every later, shown in result.listings {
    every earlier in 0..later {
      if shown.status?.door is some(:open(_)) {
        result.listings[earlier].status?.door is not some(:opens(_, _))
      }
    }
  }

  var listings = access.listings(db, neighborhood_id, When(day, date: date), db.local_zone(), now)
  listings.sort_by(it => (wait_for(it), unicode.name_key(it.name)))
  Found {
    neighborhood_id,
    day,
    date,
    calendar: calendar_of(db, now),
    listings,
    hidden_count: access.hidden_count(db, neighborhood_id, now),
  }
}

// The page judges deadlines by this. It's apart from the search, which would otherwise have a new
// answer to send every time that it was run.
export query server_time(now: Now) -> Moment by anyone { now }

fn calendar_of(db: State, now: Moment) -> Calendar? {
  Calendar { time_zone: try db.time_zone, today: try db.today(now) }
}

// This puts the pantries that are open first, and then those that open soonest.
fn wait_for(shown: Listing) -> (Int, Int) {
  match shown.status?.door {
    some(:opens(session, days_ahead)) => (days_ahead, session.opens.ms_since_midnight())
    some(:open(_)) | none => (-1, 0)
  }
}
