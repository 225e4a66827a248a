// The directory's settings, which a coordinator chooses.
import calls { Edit }
import tzdata
import server/backend { Now, Staff }
import ../share/freshness { Days, TrustPeriods }
import ./access
import ./state { State }

pub data Policy { hours: Days, address: Days, phone: Days, time_zone: Text? }

fn Policy.new(db: State) -> Policy {
  TrustPeriods { hours, address, phone } = db.periods
  Policy { hours, address, phone, time_zone: db.time_zone }
}

export query get(_: Staff, db: State) -> Policy { Policy(db) }

export query time_zones(_: Staff) -> List<Text> { tzdata.names() }

pub data Effect { shown: Int, would_show: Int }

export query effect_of(staff: Staff, db: State, now: Now, hours: Days, address: Days) -> Effect {
  (pantries, proposed) = (access.pantries_to_manage(db, staff), TrustPeriods { hours, address })
  Effect {
    shown: pantries.count(it => it.is_trustworthy(db.periods, now)),
    would_show: pantries.count(it => it.is_trustworthy(proposed, now)),
  }
}

export mutation set(_: Staff, edit db: State, change: Edit<Policy>) -> Policy {
  // Each period is saved for its own detail, and no confirmation is touched.
  claim if succeeds {
    identical(db, State {
      ..old db,
      periods: TrustPeriods { hours: result.hours, address: result.address, phone: result.phone },
      time_zone: result.time_zone,
    })
  }

  // What's saved is what was typed.
  claim if succeeds {
    result == (change.over(Policy(old db)) catch _ { Policy(old db) })
  }

  policy = change.over(Policy(db))
  if policy.time_zone is some(name) and tzdata.load(name) is none {
    fail calls.invalid("Choose a time zone from the list.", field: "time_zone")
  }

  db.periods = TrustPeriods { hours: policy.hours, address: policy.address, phone: policy.phone }
  db.time_zone = policy.time_zone
  policy
}
