import ../share/sample_dates { noon }
import ../share/special_dates { Closing }
import ./pantry { PantryName }
import ./samples { days_ago, sample_pantry }

// With the usual periods, hours are aging after 20 days and expire after 30.
fn aged(name: PantryName, neighborhood: Str, hours_age: Int) -> (Text, Pantry) {
  var pantry = sample_pantry(name, neighborhood)
  pantry.hours.standing = days_ago(hours_age)
  (name, pantry)
}

fn order_of(pantries: [(Text, Pantry)], reported: [Text] = []) -> List<Text> {
  calls = calls_to(pantries, reported, TrustPeriods {}, noon, time.date(noon))
  in_order(calls, TrustPeriods {}, noon).map(call => "{call.id}: {call.reason().name}")
}

test "a neighborhood's last trustworthy pantry comes before any that's more overdue" {
  pantries = [
    aged("Fresh", "east", 1),
    aged("Aging", "east", 29),
    aged("Long gone", "east", 400),
    aged("Alone and gone", "south", 31),
    aged("Last", "north", 21),
    aged("Beside the last", "north", 30),
    aged("Last and sooner", "west", 25),
    aged("Last but fresh", "center", 0),
  ]

  expect order_of(each(pantries[..], pantries.reversed()[..])) == [
    "Last and sooner: last_trustworthy",
    "Last: last_trustworthy",
    "Alone and gone: neighborhood_has_none",
    "Long gone: hidden",
    "Beside the last: hidden",
    "Aging: aging",
    "Last but fresh: up_to_date",
    "Fresh: up_to_date",
  ]
}

test "a pantry that has been taken off is neither called nor counted on" {
  var closed = aged("Closed", "east", 1)
  closed.1.is_retired = true
  expect order_of([closed, aged("Left", "east", 22)]) == ["Left: last_trustworthy"]
}

test "a lapsed phone number is reason enough for a call" {
  var pantry = aged("Quiet", "east", 1)
  pantry.1.phone.standing = days_ago(90)
  expect order_of([pantry]) == ["Quiet: last_trustworthy"]
}

test "a report doesn't put a pantry ahead of a neighborhood's last" {
  pantries = [aged("A", "east", 1), aged("B", "east", 29), aged("C", "west", 1)]
  expect order_of(pantries, ["A", "C"]) == ["C: last_trustworthy", "A: reported", "B: aging"]
}

test "a neighborhood is at risk if all that it shows has aging hours or an aging address" {
  var moving = aged("Moving", "east", 1), quiet = aged("Quiet", "west", 1)
  moving.1.address.standing = days_ago(179)
  quiet.1.phone.standing = days_ago(89)
  var closed = aged("Closed", "east", 1), unplaced = aged("Unplaced", "east", 1)
  closed.1.is_retired = true
  unplaced.1.address.standing = :doubtful
  pantries = [aged("Old", "east", 20), closed, unplaced, moving, aged("Older", "west", 25), quiet]
  expect order_of(each(pantries[..], pantries.reversed()[..])) == [
    "Moving: neighborhood_at_risk",
    "Old: neighborhood_at_risk",
    "Unplaced: hidden",
    "Older: aging",
    "Quiet: aging",
  ]
}

fn on_break(row: (Text, Pantry)) -> (Text, Pantry) {
  week = Closing { first: time.date(noon), last: time.date(noon + 24h * 6) }
  (row.0, Pantry { ..row.1, special_dates: [:closing(week)] })
}

test "a neighbor that's on a break doesn't count as trustworthy" {
  shut = on_break(aged("Shut", "east", 1))
  expect order_of([shut, aged("A", "east", 21)]) == ["A: last_trustworthy", "Shut: up_to_date"]
  expect order_of([shut, aged("A", "east", 31)]) == ["A: neighborhood_has_none", "Shut: up_to_date"]
  expect order_of([shut, aged("A", "east", 22), aged("B", "east", 21)])
    == ["A: neighborhood_at_risk", "B: neighborhood_at_risk", "Shut: up_to_date"]
  expect order_of([on_break(aged("A", "east", 22)), on_break(aged("B", "east", 21))])
    == ["A: last_trustworthy", "B: last_trustworthy"]
}

type Age = Int where 0 <= it <= 40

// Each neighbor has an age, and may be on a break.
test "a pantry's own break doesn't move it" (
  age: Age,
  is_reported: Bool,
  neighbors: List<(Age, Bool)>,
) {
  others = neighbors.map(((other_age, is_on_break)) => {
    other = aged("Other", "east", other_age)
    if is_on_break { on_break(other) } else { other }
  })

  var own = aged("Own", "east", age)
  own.1.phone.standing = days_ago(each(1, 89))
  reported: List<Text> = if is_reported { ["Own"] } else { [] }
  calls = [own, on_break(own)].map(row => {
    call = calls_to(others + [row], reported, TrustPeriods {}, noon, time.date(noon))
        .first_where(it => it.id == "Own")
      else never
    (call.reason(), call.is_last)
  })

  expect calls[0] == calls[1]
}

test "ties go by name" {
  expect order_of([aged("b", "x", 22), aged("C", "x", 22), aged("A", "x", 22)])
    == ["A", "b", "C"].map(name => "{name}: neighborhood_at_risk")
}

expect order_of([]).is_empty()
