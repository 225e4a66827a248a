// What the claims about the visitors' search mean. These say each rule afresh from the saved
// fields, with none of the functions that apply it.
import ../share/freshness { Days, Standing, TrustPeriods }
import ../share/hours { Weekday }
import ./listing { Listing, Published }
import ./pantry { Pantry, Tracked }
import ./state { State }

pub spec fn is_showable(saved: Pantry, periods: TrustPeriods, now: Moment) -> Bool {
  not saved.is_retired
    and is_in_date(saved.hours.standing, periods.hours, now)
    and is_in_date(saved.address.standing, periods.address, now)
}

spec fn is_in_date(standing: Standing, days: Days, now: Moment) -> Bool {
  standing is :confirmed(at) and at - 1h <= now < at + 24h * days
}

pub spec fn fits(saved: Pantry, neighborhood_id: Text?, day: Weekday?) -> Bool {
  (if neighborhood_id is some(chosen) { saved.profile.neighborhood_id == chosen })
    and (if day is some(chosen) {
      any opening in saved.hours.value { opening.day == chosen }
    })
}

// Whether visitors may see that pantry, and this listing is a true one. It leaves out the status.
pub spec fn is_true_listing(shown: Listing, saved: Pantry, db: State, now: Moment) -> Bool {
  is_showable(saved, db.periods, now)
    and shown.name == saved.profile.name
    and shown.visitor_note == saved.profile.visitor_note
    and db.neighborhoods.row(saved.profile.neighborhood_id)?.name == shown.neighborhood
    and is_safe_to_show(shown.hours, saved.hours, db.periods.hours, now)
    and is_safe_to_show(shown.address, saved.address, db.periods.address, now)
    and match shown.phone {
      some(phone) => is_safe_to_show(phone, saved.phone, db.periods.phone, now)
      none => not is_in_date(saved.phone.standing, db.periods.phone, now)
    }
}

spec fn is_safe_to_show<T: Equal>(
  shown: Published<T>,
  saved: Tracked<T>,
  days: Days,
  now: Moment,
) -> Bool {
  saved.standing is :confirmed(at)
    and at - 1h <= now < at + 24h * days
    and shown.value == saved.value
    and shown.confirmed_at == at
    and shown.aging_from == at + 16h * days
    and shown.deadline == at + 24h * days
    and shown.is_aging == (now >= at + 16h * days)
}
