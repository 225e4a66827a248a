// These tests break each rule in `State.rules` on purpose. The mutations never do, so nothing else
// would notice if a rule were weakened or removed.
import ../share/details { Address }
import ../share/freshness { Standing }
import ../share/sample_dates { closing, noon }
import ../share/special_dates { SpecialDate }
import ./samples { days_ago, sample_pantry }

fn holiday() -> SpecialDate { closing("03-08", "03-08") }
fn repairs() -> SpecialDate { closing("04-01", "04-09") }

fn sample_state() -> State {
  var sample = State {}
  sample.names.insert("ann", "Ann")
  sample.names.insert("bo", "Bo")
  sample.neighborhoods.insert("riverside", Neighborhood { name: "Riverside" })
  sample.pantries.insert("grace", Pantry { ..sample_pantry(), special_dates: [holiday()] })
  sample.pantries.insert("closed", Pantry { ..sample_pantry("Closed"), is_retired: true })
  sample.history.insert(("grace", "1"), sample_entry())
  sample.reports.insert("grace", [:hours, :phone])
  sample
}

fn sample_entry() -> Private<Entry> {
  Private(team, Entry { at: noon, user_id: "bo", name: "Bo", event: :no_answer })
}

// Returns the rule that stops this edit from being made at noon, if any does.
fn broken_rule(role: Role, user_id: Str = "ann", make_edit: fn(edit State)) -> Text? {
  before = sample_state()
  var after = copy before, tx = saved_state.fake_tx(user_id, noon, role.rank())
  make_edit(edit after)
  saved_state.run_rules(before, after, edit tx)
  "{(try tx.broken_rule).text()}"
}

test "only a coordinator can set someone else's name" {
  expect broken_rule(:volunteer, db => db.names.put("ann", "Annie")) is none
  expect broken_rule(:coordinator, db => db.names.put("bo", "Rob")) is none
  expect broken_rule(:volunteer, db => db.names.put("bo", "Rob"))
    == "only a coordinator can set someone else's name"
}

test "only a coordinator can change the neighborhoods" {
  (id, hilltop) = (each("riverside", "new"), Neighborhood { name: "Hilltop" })
  expect broken_rule(:coordinator, db => db.neighborhoods.put(id, hilltop)) is none
  expect broken_rule(:volunteer, db => db.neighborhoods.put(id, hilltop))
    == "only a coordinator can change the neighborhoods"
}

fn edit_grace(edit db: State, make_edit: fn(edit Pantry)) {
  expect db.pantries.update("grace", make_edit)
}

test "only a coordinator can set the trust periods and the time zone" {
  rule = "only a coordinator can set the trust periods and the time zone"
  expect broken_rule(:coordinator, db => { db.periods.hours = 7 }) is none
  expect broken_rule(:volunteer, db => { db.periods.hours = 7 }) == rule
  expect broken_rule(:volunteer, db => { db.time_zone = "UTC" }) == rule
}

test "only a coordinator can list a pantry, describe it or take it off" {
  rule = "only a coordinator can list a pantry, describe it or take it off"
  expect broken_rule(:coordinator, db => edit_grace(edit db, it => { it.is_retired = true }))
    is none
  expect broken_rule(:volunteer, db => edit_grace(edit db, it => { it.is_retired = true })) == rule
  expect broken_rule(:volunteer, db => edit_grace(edit db, it => { it.profile.name = "X" })) == rule
  expect broken_rule(:volunteer, db => db.pantries.put("new", sample_pantry())) == rule
}

test "not even an admin can delete a pantry" {
  expect broken_rule(:admin, db => db.pantries.remove("grace")) == "a pantry is never deleted"
}

test "a new pantry's details are unconfirmed" {
  var listed = sample_pantry()
  listed.hours.standing = :unconfirmed
  listed.address.standing = :unconfirmed
  listed.phone.standing = :unconfirmed
  expect broken_rule(:coordinator, db => db.pantries.put("new", listed)) is none
  expect broken_rule(:coordinator, db => db.pantries.put("new", Pantry {
    ..listed,
    special_dates: [holiday()],
  })) == "a new pantry's details are unconfirmed"

  standing = each(days_ago(0), Standing.doubtful)
  match each(Detail.all) {
    :hours => listed.hours.standing = standing
    :address => listed.address.standing = standing
    :phone => listed.phone.standing = standing
  }

  expect broken_rule(:coordinator, db => db.pantries.put("new", listed))
    == "a new pantry's details are unconfirmed"
}

test "a pantry that's put back has no confirmed hours" {
  standing = days_ago(each(1, 0))
  broken = broken_rule(:coordinator, db => {
    expect db.pantries.update("closed", it => {
      it.is_retired = false
      it.hours.standing = standing
    })
  })

  expect broken == "a pantry that's put back has no confirmed hours"
}

test "every pantry is in a neighborhood" {
  expect broken_rule(:coordinator, db => edit_grace(edit db, it => {
    it.profile.neighborhood_id = "x"
  })) == "a pantry's neighborhood exists"

  expect broken_rule(:coordinator, db => db.neighborhoods.remove("riverside"))
    == "a neighborhood that has pantries isn't removed"
}

// Returns the rule that stops a volunteer from making this edit to a pantry and logging `event`.
fn broken_by_call(
  user_id: Str = "ann",
  event: Event = :confirmed(:hours),
  make_edit: fn(edit Pantry),
) -> Text? {
  broken_rule(:volunteer, user_id, db => {
    edit_grace(edit db, make_edit)
    db.history.insert(("grace", "2"), Private(team, Entry {
      at: noon,
      user_id,
      name: "Ann",
      event,
    }))
  })
}

test "a visitor can't change a pantry" {
  expect broken_by_call(it => { it.hours.standing = days_ago(0) }) is none
  expect broken_by_call("", it => { it.hours.standing = days_ago(0) })
    == "a visitor can't change a pantry"
}

test "confirming one detail never refreshes another" {
  spared = each(0..3)
  broken = broken_by_call(it => {
    if spared != 0 { it.hours.standing = days_ago(0) }
    if spared != 1 { it.address.standing = days_ago(0) }
    if spared != 2 { it.phone.standing = days_ago(0) }
  })

  expect broken == "confirming one detail never refreshes another"
}

test "a detail is dated by when it was confirmed" {
  (rule, chosen) = ("a detail is dated by when it was confirmed", days_ago(each(-1, 2)))
  expect broken_by_call(it => { it.hours.standing = chosen }) == rule
  expect broken_by_call(it => { it.address.standing = chosen }) == rule
  expect broken_by_call(it => { it.phone.standing = chosen }) == rule
  expect broken_rule(:coordinator, db => db.pantries.put("new", sample_pantry())) == rule

  // A new address can't borrow the old one's confirmation.
  moved: pantry.Tracked<Address> = pantry.Tracked {
    value: "9 Elm St",
    standing: days_ago(1),
    revision_number: 2,
    change_id: "2",
  }

  expect broken_by_call(it => { it.address = moved }) == rule
}

test "a detail that's changed gets a new revision" {
  rule = "a detail that's changed gets a new revision"
  expect broken_by_call(it => { it.hours.standing = :doubtful }) == rule
  expect broken_by_call(it => { it.phone.revision_number = 0 }) == rule
  moved: pantry.Tracked<Address> = pantry.Tracked { value: "9 Elm St", standing: days_ago(0) }
  expect broken_by_call(it => { it.address = moved }) == rule
}

test "a new revision has the id of its entry in the history" {
  (detail, change_id) = (each(Detail.all), each("", "1", "2", "3"))
  broken = broken_by_call(event: :no_answer, it => match detail {
    :hours => it.hours = pantry.Tracked { ..it.hours, revision_number: 2, change_id }
    :address => it.address = pantry.Tracked { ..it.address, revision_number: 2, change_id }
    :phone => it.phone = pantry.Tracked { ..it.phone, revision_number: 2, change_id }
  })

  expect if change_id == "2" {
    broken is none
  } else {
    broken == "a new revision has the id of its entry in the history"
  }
}

test "every change to a detail goes in the history, which is never rewritten" {
  expect broken_rule(:admin, db => edit_grace(edit db, it => { it.hours.standing = days_ago(0) }))
    == "every change to a detail goes in the history"
  expect broken_rule(:admin, db => db.history.remove(("grace", "1")))
    == "the history is never rewritten"
}

// Returns the rule that stops this user from adding an entry, and changing nothing else.
fn broken_by_entry(user_id: Str, stored: Private<Entry>, pantry_id: Str = "grace") -> Text? {
  broken_rule(:volunteer, user_id, db => db.history.insert((pantry_id, "2"), stored))
}

test "a history entry says who made it, and when" {
  rule = "a history entry says who made it, and when"
  bos = Entry { at: noon, user_id: "bo", name: "Bo", event: :no_answer }
  expect broken_by_entry("bo", Private(team, bos)) is none
  expect broken_by_entry("ann", Private(team, bos)) == rule
  expect broken_by_entry("bo", Private(team, Entry { ..bos, at: noon + each(-1ms, 1ms) })) == rule
  expect broken_by_entry("", Private(team, Entry { ..bos, user_id: "" })) == rule

  // Nobody could read this one, and its pantry's call sheet wouldn't open.
  expect broken_by_entry("bo", Private("bo", bos)) == rule
}

test "a history entry has the name that its author had when they made it" {
  rule = "a history entry has the name that its author had when they made it"
  name = each<Text?>(none, "Ann", "Robert")
  stored = Private(team, Entry { at: noon, user_id: "bo", name, event: :no_answer })
  expect broken_by_entry("bo", stored) == rule

  // Nor can one change both take a name and sign with it.
  expect broken_rule(:volunteer, "bo", db => {
    db.names.put("bo", "Robert")
    db.history.insert(("grace", "2"), stored)
  }) == rule
}

// Each of these is true of one edit in the test below, and of no other.
const true_events: List<Event> = [
  :no_answer,
  :confirmed(:address),
  :confirmed(:phone),
  :doubted(:address),
  :corrected(:address("12 Mill St"), :address("9 Elm St")),
]

const false_events: List<Event> = [
  :doubted(:hours),
  :corrected(:address("1 Oak St"), :address("9 Elm St")),
  :corrected(:address("12 Mill St"), :address("1 Oak St")),
  :corrected(:address("12 Mill St"), :address("12 Mill St")),
  :corrected(:phone("555-0100"), :address("9 Elm St")),
]

test "a history entry says what happened to its pantry" {
  (rule, true_event) = ("a history entry says what happened to its pantry", each(true_events))
  for event in true_events + false_events {
    broken = broken_by_call(event: event, it => match true_event {
      :confirmed(:address) => it.address.standing = days_ago(0)
      :confirmed(:phone) => it.phone.standing = days_ago(0)
      :doubted(:address) => it.address = pantry.Tracked {
        value: "12 Mill St",
        standing: :doubtful,
        revision_number: 2,
        change_id: "2",
      }
      :corrected(_, _) => it.address = pantry.Tracked {
        value: "9 Elm St",
        standing: days_ago(0),
        revision_number: 2,
        change_id: "2",
      }
      else => {}
    })

    expect if event == true_event { broken is none } else { broken == rule }
  }

  expect broken_by_entry("bo", sample_entry(), "nowhere") == rule
}

fn set_special_dates(edit pantry: Pantry, special_dates: List<SpecialDate>) {
  pantry.special_dates = special_dates
  pantry.hours.revision_number += 1
  pantry.hours.change_id = "2"
}

test "no special date makes a detail fresher" {
  expect broken_by_call(it => {
    set_special_dates(edit it, [])
    it.hours.standing = days_ago(0)
  }) == "no special date makes a detail fresher"
}

test "a pantry that's taken off keeps its special dates as they are" {
  rule = "a pantry that's taken off keeps its special dates as they are"
  expect broken_rule(:coordinator, db => {
    expect db.pantries.update("closed", it => set_special_dates(edit it, [repairs()]))
  }) == rule

  expect broken_rule(:coordinator, db => edit_grace(edit db, it => {
    set_special_dates(edit it, [])
    it.is_retired = true
  })) == rule
}

test "a change to the special dates is a change to the hours" {
  expect broken_by_call(event: :removed(holiday()), it => { it.special_dates = [] })
    == "a detail that's changed gets a new revision"
  expect broken_rule(:admin, db => edit_grace(edit db, it => set_special_dates(edit it, [])))
    == "every change to a detail goes in the history"
}

test "a history entry says which special date was added or removed, and no other was" {
  left = each<List<SpecialDate>>([], [holiday()], [repairs()], [holiday(), repairs()])
  event = each<Event>(
    :no_answer,
    :added(holiday()),
    :added(repairs()),
    :removed(holiday()),
    :removed(repairs()),
  )
  true_stories: List<(Event, List<SpecialDate>)> = [
    (:no_answer, [holiday()]),
    (:added(repairs()), [holiday(), repairs()]),
    (:removed(holiday()), []),
  ]

  broken = broken_by_call(event: event, it => set_special_dates(edit it, left))
  expect if true_stories.has((event, left)) {
    broken is none
  } else {
    broken == "a history entry says which special date was added or removed"
  }
}

test "nobody starts a call in someone else's name" {
  anns = Caller { user_id: "ann", since: noon }
  expect broken_rule(:volunteer, "ann", db => db.callers.put("grace", anns)) is none
  expect broken_rule(:admin, "bo", db => db.callers.put("grace", anns))
    == "nobody starts a call in someone else's name"
}

test "a report lasts until a volunteer checks that detail" {
  rule = "a report lasts until a volunteer checks that detail"
  (role, user_id) = each((Role.volunteer, ""), (Role.volunteer, "ann"), (Role.admin, "ann"))
  expect broken_rule(role, user_id, db => db.reports.remove("grace")) == rule
  expect broken_rule(role, user_id, db => db.reports.put("grace", [:hours])) == rule
}

// Returns the rule that stops a volunteer from checking the hours, and leaving just these reports.
fn broken_by_answer(event: Event, left: List<Detail>) -> Text? {
  broken_rule(:volunteer, db => {
    edit_grace(edit db, it => {
      if event is :confirmed(_) { it.hours.standing = days_ago(0) }
      if event is :doubted(_) {
        it.hours.standing = :doubtful
        it.hours.revision_number += 1
        it.hours.change_id = "2"
      }

      if event is :removed(_) { set_special_dates(edit it, []) }
    })

    entry = Entry { at: noon, user_id: "ann", name: "Ann", event }
    db.history.insert(("grace", "2"), Private(team, entry))
    db.reports.put("grace", left)
  })
}

test "checking one detail answers only that one's report, and an unanswered call answers none" {
  rule = "a report lasts until a volunteer checks that detail"
  event = each<Event>(:confirmed(:hours), :doubted(:hours))
  expect broken_by_answer(event, [:phone]) is none
  expect broken_by_answer(event, []) == rule
  expect broken_by_answer(:no_answer, [:phone]) == rule
  expect broken_by_answer(:removed(holiday()), [:phone]) == rule
}

test "a new report is about a pantry that visitors can see, and isn't a repeat" {
  rule = "a new report is about a pantry that visitors can see, and isn't a repeat"
  expect broken_rule(:volunteer, "", db => db.reports.put("grace", [:hours, :phone, :address]))
    is none
  expect broken_rule(:volunteer, "", db => db.reports.put("grace", [:hours, :phone, :hours]))
    == rule
  expect broken_rule(:volunteer, "", db => db.reports.put("nowhere", [:hours])) == rule
  expect broken_rule(:coordinator, db => {
    db.periods.hours = 1
    db.reports.put("grace", [:hours, :phone, :address])
  }) == rule
}

test "a report names a detail" {
  expect broken_rule(:volunteer, "", db => db.reports.put("other", [])) == "a report names a detail"
}
