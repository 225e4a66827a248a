// Which calls to make first. `calls_to` gives each pantry its usual group, and `in_order` is all
// the sorting that the call list does.
import time { Date }
import unicode
import ../share/details { Detail }
import ../share/freshness { TrustPeriods }
import ./pantry { Pantry }

// Why a pantry needs a call, with the most pressing reason first.
pub type Reason =
  | last_trustworthy
  | neighborhood_has_none
  | reported
  | neighborhood_at_risk
  | hidden
  | aging
  | try_again_later
  | up_to_date

// `is_last` says that it's its neighborhood's only trustworthy pantry, apart from any others that
// are on a break, whether or not it's due.
pub data Call {
  id: Text,
  pantry: Pantry,
  usual_reason: Reason,
  is_last: Bool,
  waits_until: Moment? = none,  // none unless it's waiting after "No answer"
}

pub fn Call.is_needed(self) -> Bool { @usual_reason is not :up_to_date }

// The group that it's listed in. A neighborhood's last pantry has to stay ahead of all that aren't
// one, so it doesn't leave its own while it's waiting.
pub fn Call.reason(self) -> Reason {
  match (@usual_reason, @waits_until) {
    (:last_trustworthy, _) | (_, none) => @usual_reason
    else => :try_again_later
  }
}

// ## The order

pub fn in_order(take calls: List<Call>, periods: TrustPeriods, now: Moment) -> List<Call> {
  claim is_permutation(result, old calls)
  claim every later in 0..result.size {
    every earlier in 0..later {
      urgency(result[earlier], periods, now) <= urgency(result[later], periods, now)
    }
  }

  // In each group, those that are waiting come last, by when their waits end. Ties keep their usual
  // order, and so do those that aren't waiting.
  var ordered = calls
  ordered.sort_by(call => {
    wait = (call.waits_until is not none, call.waits_until else Moment.epoch())
    deadline = call.pantry.shown_until(periods, now) else Moment.epoch()
    usual = (Int(call.usual_reason), not call.is_last, deadline)
    (Int(call.reason()), wait, usual, unicode.name_key(call.pantry.profile.name))
  })

  ordered
}

// ## The usual groups

// Returns a call for every pantry that hasn't been taken off the directory, with none of them
// waiting yet. `today` is none until there's a time zone.
pub fn calls_to(
  pantries: [(Text, Pantry)],
  reported_ids: [Text],
  periods: TrustPeriods,
  now: Moment,
  today: Date?,
) -> List<Call> {
  claim every (id, pantry) in pantries {
    pantry.is_retired or any call in result { call.id == id and call.pantry == pantry }
  }

  claim every call in result {
    not call.pantry.is_retired and pantries.has((call.id, call.pantry)) and call.waits_until is none
  }

  claim if pantries.all_distinct(row => row.0) { result.all_distinct(call => call.id) }
  claim every call in result {
    call.usual_reason
      == reason_by_rules(call.pantry, pantries, reported_ids.has(call.id), periods, now, today)
  }

  claim every call in result {
    (call.usual_reason is :up_to_date)
      == (is_all_fresh(call.pantry, periods, now) and not reported_ids.has(call.id))
  }

  claim every call in result {
    call.is_last == is_last_trustworthy(call.pantry, pantries, periods, now, today)
  }

  // The top group has each neighborhood's last pantry that needs a call, and no other.
  claim every call in result {
    (call.usual_reason is :last_trustworthy)
      == (call.is_last and call.usual_reason is not :up_to_date)
  }

  // The neighborhood of each pantry that's trustworthy, and of each that isn't even aging. A pantry
  // that's on a break feeds nobody, so its neighbors can't count on it, and it's in neither list.
  trustworthy = pantries
    .filter(((_, pantry)) => pantry.is_trustworthy(periods, now) and not pantry.is_on_break(today))
    .map(((_, pantry)) => pantry.profile.neighborhood_id)
  not_aging = pantries
    .filter(
      ((_, pantry)) => has_fresh_hours_and_address(pantry, periods, now)
        and not pantry.is_on_break(today)
    )
    .map(((_, pantry)) => pantry.profile.neighborhood_id)

  // The code counts a pantry's neighbors in those lists, and the claims count them in `pantries`.
  prove every (_, pantry) in pantries {
    trustworthy.count(it => it == pantry.profile.neighborhood_id)
      == counting_near(pantry, pantries, periods, now, today)
  }

  prove every (_, pantry) in pantries {
    if pantry.is_trustworthy(periods, now) {
      trustworthy_near(pantry, pantries, periods, now, today) > 0
    }
  }

  prove every (_, pantry) in pantries {
    not_aging.has(pantry.profile.neighborhood_id) == any (_, other) in pantries {
      counts_near(other, pantry, periods, now, today) and not is_aging(other, periods, now)
    }
  }

  pantries.filter(((_, pantry)) => not pantry.is_retired).map(((id, pantry)) => {
    // Its own break doesn't move it, so it's counted even if those lists have left it out.
    itself = if pantry.is_trustworthy(periods, now) and pantry.is_on_break(today) { 1 } else { 0 }
    nearby = trustworthy.count(it => it == pantry.profile.neighborhood_id) + itself
    are_all_aging = not not_aging.has(pantry.profile.neighborhood_id)
      and not has_fresh_hours_and_address(pantry, periods, now)
    call_to(id, pantry, nearby, are_all_aging, reported_ids.has(id), periods, now)
  })
}

fn has_fresh_hours_and_address(pantry: Pantry, periods: TrustPeriods, now: Moment) -> Bool {
  not pantry.is_retired
    and pantry.trust(:hours, periods, now).freshness is :fresh
    and pantry.trust(:address, periods, now).freshness is :fresh
}

// `nearby` is how many trustworthy pantries its neighborhood has, counting itself but no other
// that's on a break. `are_all_aging` says that each of those has aging hours or an aging address.
fn call_to(
  id: Str,
  pantry: Pantry,
  nearby: Int,
  are_all_aging: Bool,
  is_reported: Bool,
  periods: TrustPeriods,
  now: Moment,
) -> Call {
  is_trustworthy = pantry.is_trustworthy(periods, now)
  is_fresh = Detail.all.all(detail => pantry.trust(detail, periods, now).freshness is :fresh)
  Call {
    id,
    pantry,
    usual_reason: reason_for(is_fresh, is_reported, is_trustworthy, nearby, are_all_aging),
    is_last: is_trustworthy and nearby == 1,
  }
}

table reason_for(
  is_fresh: Bool,
  is_reported: Bool,
  is_trustworthy: Bool,
  nearby: Int,
  are_all_aging: Bool,
) -> Reason {
  true | false | _     | _ | _     => :up_to_date
  _    | _     | true  | 1 | _     => :last_trustworthy
  _    | _     | false | 0 | _     => :neighborhood_has_none
  _    | true  | true  | _ | _     => :reported
  _    | _     | true  | _ | true  => :neighborhood_at_risk
  _    | _     | false | _ | _     => :hidden
  _    | _     | true  | _ | false => :aging
}

// ## What the claims mean

// Its group, then the end of its wait, then its usual place, and then its name.
spec fn urgency(
  call: Call,
  periods: TrustPeriods,
  now: Moment,
) -> (Int, (Bool, Moment), (Int, Bool, Moment), Text) {
  (
    Int(group_of(call.usual_reason, call.waits_until)),
    (call.waits_until is not none, call.waits_until else Moment.epoch()),
    (
      Int(call.usual_reason),
      not call.is_last,
      call.pantry.shown_until(periods, now) else Moment.epoch(),
    ),
    unicode.name_key(call.pantry.profile.name),
  )
}

pub spec fn group_of(usual: Reason, waits_until: Moment?) -> Reason {
  if waits_until is none or usual is :last_trustworthy { usual } else { :try_again_later }
}

// The group that NOTES.md puts a pantry in.
pub spec fn reason_by_rules(
  pantry: Pantry,
  all: [(Text, Pantry)],
  is_reported: Bool,
  periods: TrustPeriods,
  now: Moment,
  today: Date?,
) -> Reason {
  if pantry.is_trustworthy(periods, now) and could_lose_all(pantry, all, periods, now, today) {
    return if is_reported { :reported } else { :neighborhood_at_risk }
  }

  if is_all_fresh(pantry, periods, now) and not is_reported { return :up_to_date }
  if is_last_trustworthy(pantry, all, periods, now, today) { return :last_trustworthy }
  if trustworthy_near(pantry, all, periods, now, today) == 0 { return :neighborhood_has_none }
  if not pantry.is_trustworthy(periods, now) { return :hidden }
  if is_reported { :reported } else { :aging }
}

// Whether its neighborhood has two or more trustworthy pantries, and each has aging hours or an
// aging address.
spec fn could_lose_all(
  pantry: Pantry,
  all: [(Text, Pantry)],
  periods: TrustPeriods,
  now: Moment,
  today: Date?,
) -> Bool {
  trustworthy_near(pantry, all, periods, now, today) >= 2
    and is_aging(pantry, periods, now)
    and every (_, other) in all {
      if counts_near(other, pantry, periods, now, today) { is_aging(other, periods, now) }
    }
}

spec fn is_aging(pantry: Pantry, periods: TrustPeriods, now: Moment) -> Bool {
  pantry.hours.standing.trust(periods.hours, now).freshness is :aging
    or pantry.address.standing.trust(periods.address, now).freshness is :aging
}

spec fn is_all_fresh(pantry: Pantry, periods: TrustPeriods, now: Moment) -> Bool {
  pantry.hours.standing.trust(periods.hours, now).freshness is :fresh
    and pantry.address.standing.trust(periods.address, now).freshness is :fresh
    and pantry.phone.standing.trust(periods.phone, now).freshness is :fresh
}

pub spec fn is_last_trustworthy(
  pantry: Pantry,
  all: [(Text, Pantry)],
  periods: TrustPeriods,
  now: Moment,
  today: Date?,
) -> Bool {
  pantry.is_trustworthy(periods, now) and trustworthy_near(pantry, all, periods, now, today) == 1
}

// This counts the pantry itself if it's trustworthy, even on a break, and no neighbor that's on
// one.
spec fn trustworthy_near(
  pantry: Pantry,
  all: [(Text, Pantry)],
  periods: TrustPeriods,
  now: Moment,
  today: Date?,
) -> Int {
  itself = if pantry.is_trustworthy(periods, now) and pantry.is_on_break(today) { 1 } else { 0 }
  counting_near(pantry, all, periods, now, today) + itself
}

spec fn counting_near(
  pantry: Pantry,
  all: [(Text, Pantry)],
  periods: TrustPeriods,
  now: Moment,
  today: Date?,
) -> Int {
  all.count(((_, other)) => counts_near(other, pantry, periods, now, today))
}

// Whether `other` is a trustworthy pantry in this one's neighborhood, and isn't on a break.
pub spec fn counts_near(
  other: Pantry,
  pantry: Pantry,
  periods: TrustPeriods,
  now: Moment,
  today: Date?,
) -> Bool {
  other.is_trustworthy(periods, now)
    and not other.is_on_break(today)
    and other.profile.neighborhood_id == pantry.profile.neighborhood_id
}
