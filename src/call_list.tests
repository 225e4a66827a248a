// These call the query directly, since a scene can't give two changes the very same time.
import server/backend { fake_user }
import server/saved_state { fake_tx }
import ../share/freshness { Standing }
import ../share/sample_dates { noon }
import ./pantry { PantryName }
import ./samples { days_ago, sample_pantry }
import ./state { Neighborhood }

// One neighborhood, whose usual order isn't that of its ids, its names or its deadlines.
fn riverside() -> State {
  var db = State {}
  db.names.insert("ann", "Ann")
  db.neighborhoods.insert("riverside", Neighborhood { name: "Riverside" })
  hours: List<(PantryName, Standing)> = [
    ("Aging", days_ago(21)),
    ("Fresh", days_ago(1)),
    ("Hidden", :doubtful),
    ("Older", days_ago(25)),
    ("Reported", days_ago(2)),
  ]

  for (name, standing) in hours {
    var pantry = sample_pantry(name)
    pantry.hours.standing = standing
    db.pantries.insert(name, pantry)
  }

  db.reports.insert("Reported", [:phone])
  db
}

fn get_no_answer(edit db: State, ids: [Str], at: Moment) {
  var tx = fake_tx("ann", at)
  for id in ids { _ = db.log(edit tx, id, :no_answer) }
}

fn order_at(db: State, now: Moment) -> Text {
  get(fake_user("ann"), db, now).map(call => "{call.id}: {call.reason.name}").join(", ")
}

test "waits that end together keep their usual order" {
  var db = riverside()
  get_no_answer(edit db, ["Aging", "Older", "Hidden", "Reported"], noon)
  waiting = ["Reported", "Hidden", "Older", "Aging"].map(id => "{id}: try_again_later")
  expect order_at(db, noon) == "{waiting.join(", ")}, Fresh: up_to_date"
}

test "a wait begins at the moment of the 'No answer', and is over from the moment of two hours" {
  var db = riverside()
  usual = order_at(db, noon)
  get_no_answer(edit db, ["Hidden"], noon)
  expect order_at(db, noon + each(-1ms, 2h)) == usual
  expect order_at(db, noon + each(0ms, 2h - 1ms))
    == "Reported: reported, Older: aging, Aging: aging, Hidden: try_again_later, Fresh: up_to_date"
}
