// After "No answer", a pantry is left for a while, so that an empty office isn't rung again and
// again. The wait is worked out from the history, so nothing else has to be saved.
import server/backend { User }
import ./access
import ./state { State }

const longest_wait = 2h

// Returns when the wait ends, for a pantry that needs a call, or none if it isn't waiting.
pub fn wait_end(db: State, user: User, pantry_id: Str, now: Moment) -> Moment? {
  (_, latest) = try access.history(db, user, pantry_id, 1, event => event.is_outcome()).first()
  end = latest.at + longest_wait

  // One that's dated ahead was saved while the server's clock was wrong. Its wait would otherwise
  // last for as long as the clock was out.
  if latest.event is :no_answer and latest.at <= now < end { end } else { none }
}
