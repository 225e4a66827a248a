// Which calls to make first.
import time { Date }
import unicode
import ../share/details { Detail }
import ../share/freshness { TrustPeriods }
import ./pantry { Pantry }

// Why a pantry needs a call, with the most pressing reason first.
pub type Reason =
  | last_trustworthy
  | neighborhood_has_none
  | reported
  | neighborhood_at_risk
  | hidden
  | aging
  | try_again_later
  | up_to_date

// `is_last` says that it's its neighborhood's only trustworthy pantry, apart from any others that
// are on a break, whether or not it's due.
pub data Call { id: Text, pantry: Pantry, reason: Reason, is_last: Bool }

// Puts every pantry that hasn't been taken off the directory in its usual order, as if none were
// waiting. `today` is none until there's a time zone.
pub fn in_order(
  pantries: [(Text, Pantry)],
  reported_ids: [Text],
  periods: TrustPeriods,
  now: Moment,
  today: Date?,
) -> List<Call> {
  claim every (id, pantry) in pantries {
    pantry.is_retired or any call in result { call.id == id and call.pantry == pantry }
  }

  claim every call in result {
    not call.pantry.is_retired and pantries.has((call.id, call.pantry))
  }

  claim if pantries.all_distinct(row => row.0) { result.all_distinct(call => call.id) }
  claim every call in result {
    call.reason
      == reason_by_rules(call.pantry, pantries, reported_ids.has(call.id), periods, now, today)
  }

  claim every later in 0..result.size {
    every earlier in 0..later {
      urgency(result[earlier], periods, now) <= urgency(result[later], periods, now)
    }
  }

  claim every call in result {
    (call.reason is :up_to_date)
      == (is_all_fresh(call.pantry, periods, now) and not reported_ids.has(call.id))
  }

  claim every call in result {
    call.is_last == is_last_trustworthy(call.pantry, pantries, periods, now, today)
  }

  claim every later in 0..result.size {
    every earlier in 0..later {
      if result[later].is_last and result[later].reason is not :up_to_date {
        result[earlier].is_last and result[earlier].reason is not :up_to_date
      }
    }
  }

  // Each of these has a pantry's neighborhood for each such pantry that isn't on a break. One that
  // is on a break feeds nobody, so its neighbors can't count on it.
  trustworthy = pantries
    .filter(((_, pantry)) => pantry.is_trustworthy(periods, now) and not pantry.is_on_break(today))
    .map(((_, pantry)) => pantry.profile.neighborhood_id)
  not_aging = pantries
    .filter(
      ((_, pantry)) => has_fresh_hours_and_address(pantry, periods, now)
        and not pantry.is_on_break(today)
    )
    .map(((_, pantry)) => pantry.profile.neighborhood_id)

  // The code counts a pantry's neighbors in those lists, and the claims count them in `pantries`.
  prove every (_, pantry) in pantries {
    trustworthy.count(it => it == pantry.profile.neighborhood_id)
      == counting_near(pantry, pantries, periods, now, today)
  }

  prove every (_, pantry) in pantries {
    if pantry.is_trustworthy(periods, now) {
      trustworthy_near(pantry, pantries, periods, now, today) > 0
    }
  }

  prove every (_, pantry) in pantries {
    not_aging.has(pantry.profile.neighborhood_id) == any (_, other) in pantries {
      counts_near(other, pantry, periods, now, today) and not is_aging(other, periods, now)
    }
  }

  pantries
    .filter(((_, pantry)) => not pantry.is_retired)
    .map(((id, pantry)) => {
      // Its own break doesn't move it, so it's counted even if those lists have left it out.
      itself = if pantry.is_trustworthy(periods, now) and pantry.is_on_break(today) { 1 } else { 0 }
      nearby = trustworthy.count(it => it == pantry.profile.neighborhood_id) + itself
      are_all_aging = not not_aging.has(pantry.profile.neighborhood_id)
        and not has_fresh_hours_and_address(pantry, periods, now)
      call_to(id, pantry, nearby, are_all_aging, reported_ids.has(id), periods, now)
    })
    .sorted_by(call => {
      deadline = call.pantry.shown_until(periods, now) else Moment.epoch()
      (Int(call.reason), not call.is_last, deadline, unicode.name_key(call.pantry.profile.name))
    })
}

// The group that a waiting pantry goes in. A neighborhood's last has to stay ahead of all that
// aren't one, so it doesn't leave its own.
pub table while_waiting(usual: Reason) -> Reason {
  :last_trustworthy => :last_trustworthy
  else              => :try_again_later
}

fn has_fresh_hours_and_address(pantry: Pantry, periods: TrustPeriods, now: Moment) -> Bool {
  not pantry.is_retired
    and pantry.trust(:hours, periods, now).freshness is :fresh
    and pantry.trust(:address, periods, now).freshness is :fresh
}

// `nearby` is how many trustworthy pantries its neighborhood has, counting itself but no other
// that's on a break. `are_all_aging` says that each of those has aging hours or an aging address.
fn call_to(
  id: Str,
  pantry: Pantry,
  nearby: Int,
  are_all_aging: Bool,
  is_reported: Bool,
  periods: TrustPeriods,
  now: Moment,
) -> Call {
  is_trustworthy = pantry.is_trustworthy(periods, now)
  is_fresh = Detail.all.all(detail => pantry.trust(detail, periods, now).freshness is :fresh)
  Call {
    id,
    pantry,
    reason: reason_for(is_fresh, is_reported, is_trustworthy, nearby, are_all_aging),
    is_last: is_trustworthy and nearby == 1,
  }
}

table reason_for(
  is_fresh: Bool,
  is_reported: Bool,
  is_trustworthy: Bool,
  nearby: Int,
  are_all_aging: Bool,
) -> Reason {
  true | false | _     | _ | _     => :up_to_date
  _    | _     | true  | 1 | _     => :last_trustworthy
  _    | _     | false | 0 | _     => :neighborhood_has_none
  _    | true  | true  | _ | _     => :reported
  _    | _     | true  | _ | true  => :neighborhood_at_risk
  _    | _     | false | _ | _     => :hidden
  _    | _     | true  | _ | false => :aging
}

// ## What the claims mean

spec fn urgency(call: Call, periods: TrustPeriods, now: Moment) -> (Int, Bool, Moment) {
  (Int(call.reason), not call.is_last, call.pantry.shown_until(periods, now) else Moment.epoch())
}

// The group that NOTES.md puts a pantry in.
pub spec fn reason_by_rules(
  pantry: Pantry,
  all: [(Text, Pantry)],
  is_reported: Bool,
  periods: TrustPeriods,
  now: Moment,
  today: Date?,
) -> Reason {
  if pantry.is_trustworthy(periods, now) and could_lose_all(pantry, all, periods, now, today) {
    return if is_reported { :reported } else { :neighborhood_at_risk }
  }

  if is_all_fresh(pantry, periods, now) and not is_reported { return :up_to_date }
  if is_last_trustworthy(pantry, all, periods, now, today) { return :last_trustworthy }
  if trustworthy_near(pantry, all, periods, now, today) == 0 { return :neighborhood_has_none }
  if not pantry.is_trustworthy(periods, now) { return :hidden }
  if is_reported { :reported } else { :aging }
}

// Whether its neighborhood has two or more trustworthy pantries, and each has aging hours or an
// aging address.
spec fn could_lose_all(
  pantry: Pantry,
  all: [(Text, Pantry)],
  periods: TrustPeriods,
  now: Moment,
  today: Date?,
) -> Bool {
  trustworthy_near(pantry, all, periods, now, today) >= 2
    and is_aging(pantry, periods, now)
    and every (_, other) in all {
      if counts_near(other, pantry, periods, now, today) { is_aging(other, periods, now) }
    }
}

spec fn is_aging(pantry: Pantry, periods: TrustPeriods, now: Moment) -> Bool {
  pantry.hours.standing.trust(periods.hours, now).freshness is :aging
    or pantry.address.standing.trust(periods.address, now).freshness is :aging
}

spec fn is_all_fresh(pantry: Pantry, periods: TrustPeriods, now: Moment) -> Bool {
  pantry.hours.standing.trust(periods.hours, now).freshness is :fresh
    and pantry.address.standing.trust(periods.address, now).freshness is :fresh
    and pantry.phone.standing.trust(periods.phone, now).freshness is :fresh
}

pub spec fn is_last_trustworthy(
  pantry: Pantry,
  all: [(Text, Pantry)],
  periods: TrustPeriods,
  now: Moment,
  today: Date?,
) -> Bool {
  pantry.is_trustworthy(periods, now) and trustworthy_near(pantry, all, periods, now, today) == 1
}

// This counts the pantry itself if it's trustworthy, even on a break, and no neighbor that's on
// one.
spec fn trustworthy_near(
  pantry: Pantry,
  all: [(Text, Pantry)],
  periods: TrustPeriods,
  now: Moment,
  today: Date?,
) -> Int {
  itself = if pantry.is_trustworthy(periods, now) and pantry.is_on_break(today) { 1 } else { 0 }
  counting_near(pantry, all, periods, now, today) + itself
}

spec fn counting_near(
  pantry: Pantry,
  all: [(Text, Pantry)],
  periods: TrustPeriods,
  now: Moment,
  today: Date?,
) -> Int {
  all.count(((_, other)) => counts_near(other, pantry, periods, now, today))
}

// Whether `other` is a trustworthy pantry in this one's neighborhood, and isn't on a break.
pub spec fn counts_near(
  other: Pantry,
  pantry: Pantry,
  periods: TrustPeriods,
  now: Moment,
  today: Date?,
) -> Bool {
  other.is_trustworthy(periods, now)
    and not other.is_on_break(today)
    and other.profile.neighborhood_id == pantry.profile.neighborhood_id
}
