// Which calls to make first.
import unicode
import ../share/details { Detail }
import ../share/freshness { TrustPeriods }
import ./pantry { Pantry }

// Why a pantry needs a call, with the most pressing reason first.
pub type Reason = last_trustworthy | neighborhood_has_none | hidden | aging | up_to_date

// `is_last` says that it's its neighborhood's only trustworthy pantry, whether or not it's due.
pub data Call { id: Text, pantry: Pantry, reason: Reason, is_last: Bool }

// Orders every pantry that hasn't been taken off the directory.
pub fn in_order(pantries: [(Text, Pantry)], periods: TrustPeriods, now: Moment) -> List<Call> {
  claim every (id, pantry) in pantries {
    pantry.is_retired or any call in result { call.id == id and call.pantry == pantry }
  }

  claim every call in result {
    (call.reason is :up_to_date) == is_all_fresh(call.pantry, periods, now)
  }

  claim every call in result {
    call.is_last == is_last_trustworthy(call.pantry, pantries, periods, now)
  }

  claim every later in 0..result.size {
    every earlier in 0..later {
      if result[later].is_last and result[later].reason is not :up_to_date {
        result[earlier].is_last and result[earlier].reason is not :up_to_date
      }
    }
  }

  served = pantries
    .filter(((_, pantry)) => pantry.is_trustworthy(periods, now))
    .map(((_, pantry)) => pantry.profile.neighborhood_id)

  pantries
    .filter(((_, pantry)) => not pantry.is_retired)
    .map(((id, pantry)) => {
      nearby = served.count(it => it == pantry.profile.neighborhood_id)
      is_trustworthy = pantry.is_trustworthy(periods, now)
      is_due = Detail.all.any(detail => pantry.trust(detail, periods, now).freshness is not :fresh)
      Call {
        id,
        pantry,
        reason: reason_for(is_due, is_trustworthy, nearby),
        is_last: is_trustworthy and nearby == 1,
      }
    })
    .sorted_by(
      call => (
        Int(call.reason),
        not call.is_last,
        call.pantry.shown_until(periods, now) else Moment.epoch(),
        unicode.name_key(call.pantry.profile.name),
      )
    )
}

// `nearby` is how many trustworthy pantries its neighborhood has, counting itself.
table reason_for(is_due: Bool, is_trustworthy: Bool, nearby: Int) -> Reason {
  false | _     | _ => :up_to_date
  true  | true  | 1 => :last_trustworthy
  true  | true  | _ => :aging
  true  | false | 0 => :neighborhood_has_none
  true  | false | _ => :hidden
}

spec fn is_all_fresh(pantry: Pantry, periods: TrustPeriods, now: Moment) -> Bool {
  pantry.hours.standing.trust(periods.hours, now).freshness is :fresh
    and pantry.address.standing.trust(periods.address, now).freshness is :fresh
    and pantry.phone.standing.trust(periods.phone, now).freshness is :fresh
}

spec fn is_last_trustworthy(
  pantry: Pantry,
  all: [(Text, Pantry)],
  periods: TrustPeriods,
  now: Moment,
) -> Bool {
  pantry.is_trustworthy(periods, now)
    and all.count(((_, other)) => {
      other.is_trustworthy(periods, now)
        and other.profile.neighborhood_id == pantry.profile.neighborhood_id
    }) == 1
}
