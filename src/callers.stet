// Everyone works from the top of the same list, so a volunteer can say that they're phoning a
// pantry. That keeps the others from ringing it too, but doesn't lock its details.
import calls
import server/backend { Now, Tx, User }
import ./access
import ./account
import ./state { Caller, State }

// This frees a pantry whose caller has forgotten to say that they've finished.
const longest_call = 15m

pub type Line = free | mine | busy(name: Text)

pub fn line_to(db: State, user: User, pantry_id: Str, now: Moment) -> Line {
  caller = access.caller(db, user, pantry_id) else return :free
  if not caller.since.is_within_last(longest_call, now) { return :free }
  if caller.user_id == user.id { :mine } else { :busy(account.name_of(db, caller.user_id)) }
}

export mutation start(user: User, edit db: State, edit tx: Tx, id: Text) {
  _ = access.pantry(db, user, id)
  if line_to(db, user, id, tx.now) is :busy(name) {
    fail calls.invalid("{name} has just started calling this pantry. Try the next one.")
  }

  db.callers.put(id, Caller { user_id: tx.user_id, since: tx.now })
}

export mutation finish(user: User, edit db: State, now: Now, id: Text) {
  hang_up(edit db, user, id, now)
}

pub fn hang_up(edit db: State, user: User, pantry_id: Str, now: Moment) {
  if line_to(db, user, pantry_id, now) is :mine { db.callers.remove(pantry_id) }
}
