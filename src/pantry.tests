import ../share/sample_dates { closing, noon, on, one_off }
import ./samples { days_ago, sample_pantry }

const first = Revision { number: 1, change_id: "" }

test "confirming one detail dates that one alone" {
  var pantry = sample_pantry()
  confirmed = each(Detail.all)
  pantry.record(:confirmed(confirmed), first, "entry", noon)
  for detail in Detail.all {
    expect pantry.detail(detail).standing == days_ago(if detail == confirmed { 0 } else { 1 })
  }
}

test "a detail that was changed and changed back can't be confirmed from before that" {
  var pantry = sample_pantry()
  pantry.record(:corrected(:address("9 Elm St")), first, "a", noon)
  pantry.record(
    :corrected(:address("12 Mill St")),
    Revision { number: 2, change_id: "a" },
    "b",
    noon,
  )
  expect pantry.record(:confirmed(:address), first, "entry", noon) fails e
    and e.code == "changed_elsewhere"
  pantry.record(:confirmed(:address), Revision { number: 3, change_id: "b" }, "c", noon)
}

test "a revision from before a restore doesn't pass for a later one that has its number" {
  var lost = sample_pantry(), restored = sample_pantry()
  lost.record(:corrected(:address("1 Oak St")), first, "a", noon)
  restored.record(:corrected(:address("9 Elm St")), first, "b", noon)
  expect restored.record(:confirmed(:address), lost.address.revision(), "c", noon) fails e
    and e.code == "changed_elsewhere"
}

test "marking a detail as doubtful is a change, but confirming it or retyping it isn't" {
  var pantry = sample_pantry()
  pantry.record(:confirmed(:phone), first, "entry", noon)
  pantry.record(:corrected(:phone("555-0100")), first, "entry", noon)
  pantry.record(:doubted(:phone), first, "entry", noon)
  expect pantry.record(:confirmed(:phone), first, "entry", noon) fails e
    and e.code == "changed_elsewhere"
  pantry.record(:confirmed(:hours), first, "entry", noon)
}

test "a pantry is trustworthy while its hours and its address are" {
  var pantry = sample_pantry()
  doubted = each(Detail.all)
  pantry.record(:doubted(doubted), first, "entry", noon)
  expect pantry.is_trustworthy(TrustPeriods {}, noon) == (doubted is :phone)
}

fn add_on(edit pantry: Pantry, today: Str, special: SpecialDate) {
  pantry.add_special_date(
    special,
    pantry.hours.revision(),
    "added",
    on(today),
    on(today).start_of_day(),
  )
}

test "adding or removing a special date changes the hours, and confirms nothing" {
  var pantry = sample_pantry()
  special = each(closing("03-08", "03-18"), one_off("03-06", "10:00", "11:00"))
  add_on(edit pantry, "03-01", special)
  expect pantry.special_dates == [special]
  expect pantry.remove_special_date(special, first, "removed", on("03-01")) fails e
    and e.code == "changed_elsewhere"

  pantry.remove_special_date(special, pantry.hours.revision(), "removed", on("03-01"))
  expect pantry == Pantry {
    ..sample_pantry(),
    hours: Tracked { ..sample_pantry().hours, revision_number: 3, change_id: "removed" },
  }
}

test "only a special date that's on the list can be removed" {
  var pantry = sample_pantry()
  add_on(edit pantry, "03-01", closing("03-08", "03-09"))
  expect pantry.remove_special_date(
    closing("03-08", "03-08"),
    pantry.hours.revision(),
    "removed",
    on("03-01"),
  ) fails e and e.message == "That special date isn't on the list."
  expect pantry.remove_special_date(
    closing("03-08", "03-09"),
    pantry.hours.revision(),
    "removed",
    on("03-10"),
  ) fails e and e.message == "That special date is already over."
}

test "a special date is only forgotten once it's over in every time zone" {
  var pantry = sample_pantry()
  added = [closing("03-01", "03-01"), closing("03-02", "03-02"), closing("03-09", "03-09")]
  add_on(edit pantry, "03-01", added[0])
  add_on(edit pantry, "03-01", added[1])
  add_on(edit pantry, "03-03", added[2])
  expect pantry.special_dates == added[1..]
}
