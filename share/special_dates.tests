import ./sample_dates { closing, on, one_off }

test "a special date is over after its last day" {
  special = each(closing("03-01", "03-08"), one_off("03-08", "09:00", "10:00"))
  expect not special.is_over(on("03-08")) and special.is_over(on("03-09"))
}

test "a repeat has the same dates and times, and not just some of them" {
  (week, morning) = (closing("03-01", "03-08", "Repairs"), one_off("03-08", "09:00", "10:00"))
  expect week.repeats(closing("03-01", "03-08", "Holiday")) and morning.repeats(morning)
  expect not week.repeats(each(closing("03-02", "03-08"), closing("03-01", "03-07"), morning))
  expect not morning.repeats(one_off("03-08", "09:00", "11:00"))
}

test "those that aren't over are put in order of when they start" {
  ordered = [
    closing("02-20", "04-30"),
    one_off("03-08", "08:00", "16:00"),
    one_off("03-08", "09:00", "10:00"),
    closing("03-09", "03-09"),
    closing("03-09", "03-12"),
  ]

  expect upcoming(ordered.reversed() + [closing("03-01", "03-07")], on("03-08")) == ordered
}

test "a run of closings goes on through those that touch or overlap, and stops at a gap" {
  run = [
    closing("03-01", "03-10"),
    closing("03-03", "03-04"),
    closing("03-09", "03-12"),
    closing("03-13", "03-13"),
    one_off("03-14", "09:00", "10:00"),
    closing("03-15", "03-31"),
  ]

  special_dates = each(run[..], run.reversed()[..])
  expect closed_through(special_dates, on(each("03-01", "03-04", "03-13"))) == on("03-13")
  expect closed_through(special_dates, on(each("02-28", "03-14"))) is none
  expect is_on_break(special_dates, on("03-07")) and is_on_break(special_dates, on("03-25"))
  expect not is_on_break(special_dates, on(each("02-28", "03-08", "03-14", "03-26")))
}
