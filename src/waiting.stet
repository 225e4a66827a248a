// After "No answer", a pantry is left for a while, so that an empty office isn't rung again and
// again. The wait is worked out from the history, so nothing else has to be saved.
import server/backend { User }
import ./access { saved_entry }
import ./state { State }

const longest_wait = 2h

// Returns when the wait ends, for a pantry that needs a call, or none if it isn't waiting.
pub fn wait_end(db: State, user: User, pantry_id: Str, now: Moment) -> Moment? {
  claim is_true_wait(result, db, pantry_id, now)

  (_, latest) = try access.history(db, user, pantry_id, 1, event => event.is_outcome()).first()
  end = latest.at + longest_wait

  // One that's dated ahead was saved while the server's clock was wrong. Its wait would otherwise
  // last for as long as the clock was out.
  if latest.event is :no_answer and latest.at <= now < end { end } else { none }
}

// ## What the claims mean

pub spec fn is_true_wait(end: Moment?, db: State, pantry_id: Str, now: Moment) -> Bool {
  if end is none {
    every id: Text { wait_from(db, pantry_id, id, now) is none }
  } else {
    any id: Text { wait_from(db, pantry_id, id, now) == end }
  }
}

// Returns when the entry will be two hours old, if it's the pantry's latest "No answer", it isn't
// that old yet, and nobody has confirmed or corrected a detail since. Ids go up with each entry.
spec fn wait_from(db: State, pantry_id: Str, id: Str, now: Moment) -> Moment? {
  entry = try saved_entry(db, pantry_id, id)
  is_last_word = every later_id: Text {
    if id < later_id and saved_entry(db, pantry_id, later_id) is some(later) {
      later.event is not (:no_answer | :confirmed(_) | :corrected(_, _))
    }
  }

  is_recent = entry.at <= now < entry.at + 2h
  if entry.event is :no_answer and is_recent and is_last_word { entry.at + 2h } else { none }
}
