// What a volunteer sees while phoning a pantry, and how they record what they hear.
import calls { Seen }
import server/backend { Now, Tx, User }
import ../share/details { Detail, Value }
import ../share/freshness { Trust }
import ../share/hours { in_week_order }
import ./access
import ./account
import ./callers { Line }
import ./history
import ./pantry { Finding }
import ./reports
import ./state { State }

pub type CallNote = history.CallNote
pub type Event = history.Event

// A detail as it appeared on a volunteer's screen. The page passes this back with what they found.
pub data SeenDetail { pantry_id: Text, detail: Detail, revision: Int }

// `checked_by` is whoever last confirmed, corrected or doubted it, if that's in the history shown.
pub data SheetDetail {
  seen: SeenDetail,
  value: Value,
  trust: Trust,
  checked_by: Text?,
  is_reported: Bool,
}

pub data SheetEntry { key id: Text, at: Moment, name: Text, event: Event }

pub data Sheet {
  name: Text,
  neighborhood: Text,
  phone: Text,
  line: Line,
  visibility: pantry.Visibility,
  details: List<SheetDetail>,
  history: List<SheetEntry>,  // newest first
}

const entries_shown = 100

export query get(user: User, db: State, now: Now, id: Text) -> Sheet {
  saved = access.pantry(db, user, id)
  entries = newest_entries(db, user, id, entries_shown)
  reported = access.reports(db, user).get(id) else []
  Sheet {
    name: saved.profile.name,
    neighborhood: access.neighborhood_name(db, saved.profile.neighborhood_id),
    phone: saved.phone.value,
    line: callers.line_to(db, user, id, now),
    visibility: saved.visibility(db.periods, now),
    details: Detail.all.map(detail => SheetDetail {
      seen: SeenDetail { pantry_id: id, detail, revision: saved.detail(detail).revision },
      value: saved.detail(detail).value,
      trust: saved.trust(detail, db.periods, now),
      checked_by: entries.first_where(it => it.event.is_about(detail))?.name,
      is_reported: reported.has(detail),
    }),
    history: entries,
  }
}

pub fn newest_entries(db: State, user: User, pantry_id: Str, count: Size) -> List<SheetEntry> {
  access.history(db, user, pantry_id, count).map(((id, entry)) => SheetEntry {
    id,
    at: entry.at,
    name: account.name_of(db, entry.user_id),
    event: entry.event,
  })
}

export mutation confirm(user: User, edit db: State, edit tx: Tx, seen: Seen<SeenDetail>) {
  claim if succeeds {
    (old db).pantries.row(seen.value.pantry_id) is some(was)
      and was.detail(seen.value.detail).revision == seen.value.revision
  }

  _ = record(edit db, edit tx, user, seen.value, :confirmed(seen.value.detail))
}

// A correction comes from the pantry itself, so it confirms the new value too.
export mutation correct(
  user: User,
  edit db: State,
  edit tx: Tx,
  seen: Seen<SeenDetail>,
  value: Value,
) -> SeenDetail {
  if value.detail() != seen.value.detail {
    fail calls.invalid("That isn't a correction to the {seen.value.detail.noun}.")
  }

  tidied = if value is :hours(hours) { Value.hours(in_week_order(hours)) } else { value }
  record(edit db, edit tx, user, seen.value, :corrected(tidied))
}

// This is for a detail that's known to be wrong, when nobody can say what's right.
export mutation doubt(
  user: User,
  edit db: State,
  edit tx: Tx,
  seen: Seen<SeenDetail>,
) -> SeenDetail {
  record(edit db, edit tx, user, seen.value, :doubted(seen.value.detail))
}

export mutation log_no_answer(user: User, edit db: State, edit tx: Tx, id: Text) {
  _ = access.pantry(db, user, id)
  db.log(edit tx, id, :no_answer)
  callers.hang_up(edit db, user, id, tx.now)
}

export mutation add_note(user: User, edit db: State, edit tx: Tx, id: Text, note: CallNote) {
  _ = access.pantry(db, user, id)
  db.log(edit tx, id, :noted(note))
}

// Returns the detail as the volunteer has left it, so that their own change doesn't stop their
// next.
fn record(
  edit db: State,
  edit tx: Tx,
  user: User,
  seen: SeenDetail,
  finding: Finding,
) -> SeenDetail {
  var saved = access.pantry(db, user, seen.pantry_id)
  event = event_for(finding, saved.detail(finding.detail()).value)
  saved.record(finding, seen.revision, tx.now)
  db.pantries.put(seen.pantry_id, saved)
  db.log(edit tx, seen.pantry_id, event)
  reports.answer(edit db, seen.pantry_id, seen.detail)
  SeenDetail { ..seen, revision: saved.detail(seen.detail).revision }
}

fn event_for(finding: Finding, was: Value) -> Event {
  match finding {
    :corrected(value) if value != was => :corrected(was, value)
    :corrected(_) | :confirmed(_) => :confirmed(finding.detail())
    :doubted(detail) => :doubted(detail)
  }
}
