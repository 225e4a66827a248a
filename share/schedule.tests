import ./hours { Weeks }
import ./sample_dates { at, closing, on, one_off, opening }
import ./special_dates { Closing }

test "a pantry is open from its opening time until just before it closes" {
  hours = [opening(:monday, "14:00", "16:00"), opening(:monday, "10:00", "12:00")]
  usual = Schedule { hours }
  expect usual.open_until(on("03-01"), at(each("10:00", "11:59"))) == at("12:00")
  expect usual.open_until(on("03-01"), at(each("09:59", "12:00", "16:00"))) is none
  expect usual.open_until(on("03-02"), at("11:00")) is none
}

test "the next session is the earliest that hasn't begun" {
  hours = [opening(:monday, "14:00", "16:00"), opening(:monday, "10:00", "12:00")]
  usual = Schedule { hours }
  monday = on("03-01")
  expect usual.next_session(monday, at("09:00"))?.opens == at("10:00")
  expect usual.next_session(monday, at("10:00"))?.opens == at("14:00")
  expect usual.next_session(monday, at("14:00"))
    == Session { date: on("03-08"), opens: at("10:00"), closes: at("12:00") }
}

test "any opening has a next session, on its own weekday" (weeks: Weeks, day: Weekday, days: u16) {
  today = on("01-01").plus_days(days) else panic("that's well before the year 9999")
  hours = [opening(day, "10:00", "12:00", weeks)]
  next = Schedule { hours }.next_session(today, at("13:00"))
  expect next is some(session) and session.date > today and weekday_of(session.date) == day
}

test "together, a date's one-off hours replace its usual ones, until a closing cancels them" {
  hours = [opening(:monday, "09:00", "12:00")]
  one_offs: List<SpecialDate> = [
    one_off("03-08", "15:00", "16:00"), one_off("03-08", "14:00", "15:00"),
  ]
  changed = Schedule { hours, special_dates: one_offs }
  expect changed.open_until(on("03-08"), at("09:30")) is none
  expect changed.open_until(on("03-08"), at("14:00")) == at("16:00")
  expect changed.next_session(on("03-02"), at("09:00"))?.opens == at("14:00")

  with_closing = one_offs + [closing("03-08", "03-08")]
  cancelled = Schedule { hours, special_dates: with_closing }
  expect cancelled.open_until(on("03-08"), at(each("09:30", "14:00"))) is none
  expect cancelled.next_session(on("03-02"), at("09:00"))?.date == on("03-15")
}

test "the next session is found however long a closing is" (weeks: Weeks, day: Weekday, days: u8) {
  (today, hours) = (on("03-01"), [opening(day, "10:00", "12:00", weeks)])
  last = today.plus_days(days) else never
  special_dates = [SpecialDate.closing(Closing { first: today, last })]
  next = Schedule { hours, special_dates, when: When(each(none, some(day))) }.next_session(
    today,
    at("09:00"),
  )
  expect next?.date
    == last.through(on("12-31")).first_where(it => it > last and hours[0].falls_on(it))
  expect next is not none
}
