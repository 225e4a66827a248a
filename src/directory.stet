// The visitors' search.
import tzdata
import unicode
import server/backend { Now }
import ../share/freshness { Days }
import ../share/hours { Weekday }
import ./access
import ./listing { Listing, Published, status_of }
import ./pantry { Tracked }
import ./state { State }

// `hidden_count` takes no notice of the weekday, since a hidden pantry's hours may be wrong.
pub data Found { listings: List<Listing>, hidden_count: Int }

export query search(db: State, now: Now, neighborhood_id: Text?, day: Weekday?) -> Found by anyone {
  // This says the rule afresh from the saved dates, with none of the functions that apply it.
  claim fails or every shown in result.listings {
    db.pantries.row(shown.id) is some(saved)
      and not saved.is_retired
      and is_safe_to_show(shown.hours, saved.hours, db.periods.hours, now)
      and is_safe_to_show(shown.address, saved.address, db.periods.address, now)
      and (if shown.phone is some(phone) {
        is_safe_to_show(phone, saved.phone, db.periods.phone, now)
      })
  }

  local_zone = if db.time_zone is some(name) { tzdata.load(name) } else { none }
  var listings = access.listings(db, neighborhood_id, now)
    .filter(it => if day is some(chosen) { it.has_hours_on(chosen) } else { true })
    .map(it => Listing {
      ..it,
      status: if local_zone is some(local) {
        status_of(it.hours.value, day, local, now)
      } else {
        none
      },
    })

  listings.sort_by(it => (wait_for(it), unicode.name_key(it.name)))
  Found { listings, hidden_count: access.hidden_count(db, neighborhood_id, now) }
}

spec fn is_safe_to_show<T: Equal>(
  shown: Published<T>,
  saved: Tracked<T>,
  days: Days,
  now: Moment,
) -> Bool {
  saved.standing is :confirmed(at)
    and now < at + 24h * days
    and shown.value == saved.value
    and shown.confirmed_at == at
    and shown.aging_from == at + 16h * days
    and shown.deadline == at + 24h * days
    and shown.is_aging == (now >= at + 16h * days)
}

// This puts the pantries that are open first, and then those that open soonest.
fn wait_for(shown: Listing) -> (Int, Int) {
  match shown.status?.door {
    some(:opens(session, days_ahead)) => (days_ahead, session.opens.ms_since_midnight())
    some(:open(_)) | none => (-1, 0)
  }
}
