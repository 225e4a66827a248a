import ./sample_dates { noon }

fn after(age: Duration) -> Freshness { Standing.confirmed(noon).trust(30, noon + age).freshness }

test "thirty-day hours are aging after twenty days, and expire at thirty exactly" {
  expect after(each(0s, 24h * 20 - 1ms)) is :fresh
  expect after(each(24h * 20, 24h * 30 - 1ms)) is :aging
  expect after(each(24h * 30, 24h * 9_000)) is :expired
  expect Standing.confirmed(noon).trust(30, noon).deadline == noon + 720h
}

test "a confirmation from the future isn't trusted, unless the clock is only a little out" {
  expect after(-5m) is :fresh
  expect after(each(-2h, -24h * 365)) is :unconfirmed
}

test "a detail that's doubtful or has never been confirmed isn't trusted" {
  expect Standing.doubtful.trust(730, noon) == Trust { freshness: :doubtful }
  expect Standing.unconfirmed.trust(730, noon) == Trust { freshness: :unconfirmed }
}

test "each detail has its own period" {
  periods = TrustPeriods { hours: 1, address: 2, phone: 3 }
  expect Detail.all.map(detail => Int(periods.days_for(detail))) == [1, 2, 3]
}
