// Which calls to make first.
import unicode
import ../share/details { Detail }
import ../share/freshness { TrustPeriods }
import ./pantry { Pantry }

// Why a pantry needs a call, with the most pressing reason first.
pub type Reason =
  | last_trustworthy
  | neighborhood_has_none
  | reported
  | neighborhood_at_risk
  | hidden
  | aging
  | up_to_date

// `is_last` says that it's its neighborhood's only trustworthy pantry, whether or not it's due.
pub data Call { id: Text, pantry: Pantry, reason: Reason, is_last: Bool }

// Orders every pantry that hasn't been taken off the directory.
pub fn in_order(
  pantries: [(Text, Pantry)],
  reported_ids: [Text],
  periods: TrustPeriods,
  now: Moment,
) -> List<Call> {
  claim every (id, pantry) in pantries {
    pantry.is_retired or any call in result { call.id == id and call.pantry == pantry }
  }

  claim every call in result {
    not call.pantry.is_retired and pantries.has((call.id, call.pantry))
  }

  claim if pantries.all_distinct(row => row.0) { result.all_distinct(call => call.id) }
  claim every call in result {
    call.reason == reason_by_rules(call.pantry, pantries, reported_ids.has(call.id), periods, now)
  }

  claim every later in 0..result.size {
    every earlier in 0..later {
      urgency(result[earlier], periods, now) <= urgency(result[later], periods, now)
    }
  }

  claim every call in result {
    (call.reason is :up_to_date)
      == (is_all_fresh(call.pantry, periods, now) and not reported_ids.has(call.id))
  }

  claim every call in result {
    call.is_last == is_last_trustworthy(call.pantry, pantries, periods, now)
  }

  claim every later in 0..result.size {
    every earlier in 0..later {
      if result[later].is_last and result[later].reason is not :up_to_date {
        result[earlier].is_last and result[earlier].reason is not :up_to_date
      }
    }
  }

  served = pantries
    .filter(((_, pantry)) => pantry.is_trustworthy(periods, now))
    .map(((_, pantry)) => pantry.profile.neighborhood_id)

  // The neighborhoods that aren't about to lose every pantry.
  secure = pantries
    .filter(((_, pantry)) => is_lasting(pantry, periods, now))
    .map(((_, pantry)) => pantry.profile.neighborhood_id)

  // The code counts a pantry's neighbors in `served`, and the claims count them in `pantries`.
  prove every (_, pantry) in pantries {
    served.count(it => it == pantry.profile.neighborhood_id)
      == trustworthy_near(pantry, pantries, periods, now)
  }

  prove every (_, pantry) in pantries {
    if pantry.is_trustworthy(periods, now) { trustworthy_near(pantry, pantries, periods, now) > 0 }
  }

  pantries
    .filter(((_, pantry)) => not pantry.is_retired)
    .map(((id, pantry)) => {
      nearby = served.count(it => it == pantry.profile.neighborhood_id)
      is_secure = secure.has(pantry.profile.neighborhood_id)
      call_to(id, pantry, nearby, is_secure, reported_ids.has(id), periods, now)
    })
    .sorted_by(call => {
      deadline = call.pantry.shown_until(periods, now) else Moment.epoch()
      (Int(call.reason), not call.is_last, deadline, unicode.name_key(call.pantry.profile.name))
    })
}

fn is_lasting(pantry: Pantry, periods: TrustPeriods, now: Moment) -> Bool {
  not pantry.is_retired
    and pantry.trust(:hours, periods, now).freshness is :fresh
    and pantry.trust(:address, periods, now).freshness is :fresh
}

// `nearby` is how many trustworthy pantries its neighborhood has, counting itself.
fn call_to(
  id: Str,
  pantry: Pantry,
  nearby: Int,
  is_secure: Bool,
  is_reported: Bool,
  periods: TrustPeriods,
  now: Moment,
) -> Call {
  is_trustworthy = pantry.is_trustworthy(periods, now)
  is_fresh = Detail.all.all(detail => pantry.trust(detail, periods, now).freshness is :fresh)
  Call {
    id,
    pantry,
    reason: reason_for(is_fresh, is_reported, is_trustworthy, nearby, is_secure),
    is_last: is_trustworthy and nearby == 1,
  }
}

table reason_for(
  is_fresh: Bool,
  is_reported: Bool,
  is_trustworthy: Bool,
  nearby: Int,
  is_secure: Bool,
) -> Reason {
  true | false | _     | _ | _     => :up_to_date
  _    | _     | true  | 1 | _     => :last_trustworthy
  _    | _     | false | 0 | _     => :neighborhood_has_none
  _    | true  | true  | _ | _     => :reported
  _    | _     | true  | _ | false => :neighborhood_at_risk
  _    | _     | false | _ | _     => :hidden
  _    | _     | true  | _ | true  => :aging
}

spec fn urgency(call: Call, periods: TrustPeriods, now: Moment) -> (Int, Bool, Moment) {
  (Int(call.reason), not call.is_last, call.pantry.shown_until(periods, now) else Moment.epoch())
}

// The group that NOTES.md puts a pantry in.
pub spec fn reason_by_rules(
  pantry: Pantry,
  all: [(Text, Pantry)],
  is_reported: Bool,
  periods: TrustPeriods,
  now: Moment,
) -> Reason {
  if pantry.is_trustworthy(periods, now) and could_lose_all(pantry, all, periods, now) {
    return if is_reported { :reported } else { :neighborhood_at_risk }
  }

  if is_all_fresh(pantry, periods, now) and not is_reported { return :up_to_date }
  if is_last_trustworthy(pantry, all, periods, now) { return :last_trustworthy }
  if trustworthy_near(pantry, all, periods, now) == 0 { return :neighborhood_has_none }
  if not pantry.is_trustworthy(periods, now) { return :hidden }
  if is_reported { :reported } else { :aging }
}

// Whether its neighborhood has two or more trustworthy pantries, and each has aging hours or an
// aging address.
spec fn could_lose_all(
  pantry: Pantry,
  all: [(Text, Pantry)],
  periods: TrustPeriods,
  now: Moment,
) -> Bool {
  trustworthy_near(pantry, all, periods, now) >= 2 and every (_, other) in all {
    if other.is_trustworthy(periods, now)
        and other.profile.neighborhood_id == pantry.profile.neighborhood_id {
      other.hours.standing.trust(periods.hours, now).freshness is :aging
        or other.address.standing.trust(periods.address, now).freshness is :aging
    }
  }
}

spec fn is_all_fresh(pantry: Pantry, periods: TrustPeriods, now: Moment) -> Bool {
  pantry.hours.standing.trust(periods.hours, now).freshness is :fresh
    and pantry.address.standing.trust(periods.address, now).freshness is :fresh
    and pantry.phone.standing.trust(periods.phone, now).freshness is :fresh
}

pub spec fn is_last_trustworthy(
  pantry: Pantry,
  all: [(Text, Pantry)],
  periods: TrustPeriods,
  now: Moment,
) -> Bool {
  pantry.is_trustworthy(periods, now) and trustworthy_near(pantry, all, periods, now) == 1
}

spec fn trustworthy_near(
  pantry: Pantry,
  all: [(Text, Pantry)],
  periods: TrustPeriods,
  now: Moment,
) -> Int {
  all.count(((_, other)) => {
    other.is_trustworthy(periods, now)
      and other.profile.neighborhood_id == pantry.profile.neighborhood_id
  })
}
