// These tests break each rule in `State.rules` on purpose. The mutations never do, so nothing else
// would notice if a rule were weakened or removed.
import ./pantry { sample_pantry }

fn sample_state() -> State {
  var sample = State {}
  sample.neighborhoods.insert("riverside", Neighborhood { name: "Riverside" })
  sample.pantries.insert("grace", sample_pantry())
  sample
}

// Returns the rule that stops Ann from making this edit, if any does.
fn broken_rule(role: Role, make_edit: fn(edit State)) -> Text? {
  before = sample_state()
  var after = copy before, tx = saved_state.fake_tx("ann", Moment.epoch(), role.rank())
  make_edit(edit after)
  saved_state.run_rules(before, after, edit tx)
  "{(try tx.broken_rule).text()}"
}

test "only a coordinator can set someone else's name" {
  expect broken_rule(:volunteer, db => db.names.put("ann", "Ann")) is none
  expect broken_rule(:coordinator, db => db.names.put("bo", "Bo")) is none
  expect broken_rule(:volunteer, db => db.names.put("bo", "Bo"))
    == "only a coordinator can set someone else's name"
}

test "only a coordinator can change the neighborhoods" {
  (id, hilltop) = (each("riverside", "new"), Neighborhood { name: "Hilltop" })
  expect broken_rule(:coordinator, db => db.neighborhoods.put(id, hilltop)) is none
  expect broken_rule(:volunteer, db => db.neighborhoods.put(id, hilltop))
    == "only a coordinator can change the neighborhoods"
}

fn edit_grace(edit db: State, make_edit: fn(edit Pantry)) {
  expect db.pantries.update("grace", make_edit)
}

test "only a coordinator can set the trust periods" {
  expect broken_rule(:coordinator, db => { db.periods.hours = 7 }) is none
  expect broken_rule(:volunteer, db => { db.periods.hours = 7 })
    == "only a coordinator can set the trust periods"
}

test "only a coordinator can list a pantry, describe it or take it off" {
  rule = "only a coordinator can list a pantry, describe it or take it off"
  expect broken_rule(:coordinator, db => edit_grace(edit db, it => { it.is_retired = true }))
    is none
  expect broken_rule(:volunteer, db => edit_grace(edit db, it => { it.is_retired = true })) == rule
  expect broken_rule(:volunteer, db => edit_grace(edit db, it => { it.profile.name = "X" })) == rule
  expect broken_rule(:volunteer, db => db.pantries.put("new", sample_pantry())) == rule
}

test "every pantry is in a neighborhood" {
  expect broken_rule(:coordinator, db => edit_grace(edit db, it => {
    it.profile.neighborhood_id = "x"
  })) == "a pantry's neighborhood exists"

  expect broken_rule(:coordinator, db => db.neighborhoods.remove("riverside"))
    == "a neighborhood that has pantries isn't removed"
}
