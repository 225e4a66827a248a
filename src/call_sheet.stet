// What a volunteer sees while phoning a pantry, and how they record what they hear.
import calls { Seen }
import time { Date }
import server/backend { Now, Tx, User }
import ../share/details { Detail, Value }
import ../share/freshness { Standing, Trust }
import ../share/hours { in_week_order }
import ../share/special_dates { SpecialDate, upcoming }
import ./access
import ./account
import ./callers { Line }
import ./history
import ./pantry { Finding, Pantry, Revision }
import ./pantry_rules { last_day_of, may_add, revision_of, standing_of, value_of }
import ./reports
import ./state { State, logs_only }

pub type CallNote = history.CallNote
pub type Event = history.Event

// A detail as it appeared on a volunteer's screen. The page passes this back with what they found.
pub data SeenDetail { pantry_id: Text, detail: Detail, revision: Revision }

// `checked_by` is whoever last confirmed, corrected or doubted it, if that's in the history shown.
pub data SheetDetail {
  seen: SeenDetail,
  value: Value,
  trust: Trust,
  checked_by: Text?,
  is_reported: Bool,
}

pub data SheetEntry { key id: Text, at: Moment, name: Text, event: Event }

pub data Sheet {
  name: Text,
  neighborhood: Text,
  phone: Text,
  line: Line,
  visibility: pantry.Visibility,
  details: List<SheetDetail>,
  today: Date?,  // none until there's a time zone, which special dates need
  special_dates: List<SpecialDate>,
  history: List<SheetEntry>,  // newest first
}

const entries_shown = 100

export query get(user: User, db: State, now: Now, id: Text) -> Sheet {
  // A revision is sent with the value that it belongs to, so that naming it means having seen that.
  claim succeeds == (db.pantries.row(id) is not none)
  claim if succeeds and db.pantries.row(id) is some(saved) {
    result.details.map(it => it.seen.detail) == Detail.all and every shown in result.details {
      shown.seen.pantry_id == id
        and shown.seen.revision == revision_of(saved, shown.seen.detail)
        and shown.value == value_of(saved, shown.seen.detail)
    }
  }

  // The hours' revision stands for the special dates too.
  claim if succeeds and db.pantries.row(id) is some(saved) {
    every special: SpecialDate {
      result.special_dates.has(special)
        == (db.today(now) is some(today)
          and saved.special_dates.has(special)
          and today <= last_day_of(special))
    }
  }

  saved = access.pantry(db, user, id)
  entries = newest_entries(db, user, id, entries_shown)
  reported = access.reports(db, user).get(id) else []
  today = db.today(now)
  Sheet {
    name: saved.profile.name,
    neighborhood: access.neighborhood_name(db, saved.profile.neighborhood_id),
    phone: saved.phone.value,
    line: callers.line_to(db, user, id, now),
    visibility: saved.visibility(db.periods, now),
    details: Detail.all.map(detail => SheetDetail {
      seen: SeenDetail { pantry_id: id, detail, revision: saved.detail(detail).revision() },
      value: saved.detail(detail).value,
      trust: saved.trust(detail, db.periods, now),
      checked_by: entries.first_where(it => it.event.is_check_of(detail))?.name,
      is_reported: reported.has(detail),
    }),
    today,
    special_dates: if today is some(date) { upcoming(saved.special_dates, date) } else { [] },
    history: entries,
  }
}

pub fn newest_entries(db: State, user: User, pantry_id: Str, count: Size) -> List<SheetEntry> {
  access.history(db, user, pantry_id, count, _ => true).map(((id, entry)) => SheetEntry {
    id,
    at: entry.at,
    name: entry.name else account.name_of(db, entry.user_id),
    event: entry.event,
  })
}

export mutation confirm(user: User, edit db: State, edit tx: Tx, seen: Seen<SeenDetail>) {
  claim succeeds == is_current(old db, seen.value)
  claim if succeeds { checks_only(old db, db, seen.value, :confirmed(tx.now)) }
  claim if succeeds { value_in(db, seen.value) == value_in(old db, seen.value) }

  // So if two volunteers confirm the same thing, both are accepted.
  claim if succeeds { is_current(db, seen.value) }

  _ = record(edit db, edit tx, user, seen.value, :confirmed(seen.value.detail))
}

// A correction comes from the pantry itself, so it confirms the new value too.
export mutation correct(
  user: User,
  edit db: State,
  edit tx: Tx,
  seen: Seen<SeenDetail>,
  value: Value,
) -> SeenDetail {
  claim succeeds == (is_current(old db, seen.value) and value.detail() == seen.value.detail)
  claim if succeeds { checks_only(old db, db, seen.value, :confirmed(tx.now)) }
  claim if succeeds {
    value_in(db, seen.value) is some(saved) and says_the_same(saved, value)
  }

  claim if succeeds {
    is_current(db, result) and result == SeenDetail { ..seen.value, revision: result.revision }
  }

  if value.detail() != seen.value.detail {
    fail calls.invalid("That isn't a correction to the {seen.value.detail.noun}.")
  }

  tidied = if value is :hours(hours) { Value.hours(in_week_order(hours)) } else { value }
  record(edit db, edit tx, user, seen.value, :corrected(tidied))
}

// This is for a detail that's known to be wrong, when nobody can say what's right.
export mutation doubt(
  user: User,
  edit db: State,
  edit tx: Tx,
  seen: Seen<SeenDetail>,
) -> SeenDetail {
  claim succeeds == is_current(old db, seen.value)
  claim if succeeds { checks_only(old db, db, seen.value, :doubtful) }
  claim if succeeds { value_in(db, seen.value) == value_in(old db, seen.value) }
  claim if succeeds {
    is_current(db, result) and result == SeenDetail { ..seen.value, revision: result.revision }
  }

  record(edit db, edit tx, user, seen.value, :doubted(seen.value.detail))
}

// This and the next take the hours as they were seen, and return them as they've been left.
export mutation add_special_date(
  user: User,
  edit db: State,
  edit tx: Tx,
  seen: Seen<SeenDetail>,
  special: SpecialDate,
) -> SeenDetail {
  claim succeeds
    == (seen.value.detail is :hours
      and is_current(old db, seen.value)
      and (old db).pantries.row(seen.value.pantry_id) is some(was)
      and (old db).today(tx.now) is some(today)
      and may_add(special, was.special_dates, today))
  claim if succeeds { changes_special_dates_only(old db, db, seen.value, result) }
  claim if succeeds {
    does_to_special_dates(:added(special), old db, db, seen.value, tx.now)
  }

  (saved, now) = (access.pantry(db, user, seen.value.pantry_id), tx.now)
  today = today_for_special_dates(db, seen.value, now)
  log_and_apply(edit db, edit tx, seen.value, saved, :added(special), (it, change_id) => {
    it.add_special_date(special, seen.value.revision, change_id, today, now)
  })
}

export mutation remove_special_date(
  user: User,
  edit db: State,
  edit tx: Tx,
  seen: Seen<SeenDetail>,
  special: SpecialDate,
) -> SeenDetail {
  claim succeeds
    == (seen.value.detail is :hours
      and is_current(old db, seen.value)
      and (old db).pantries.row(seen.value.pantry_id) is some(was)
      and was.special_dates.has(special)
      and (old db).today(tx.now) is some(today)
      and today <= last_day_of(special))
  claim if succeeds { changes_special_dates_only(old db, db, seen.value, result) }
  claim if succeeds {
    does_to_special_dates(:removed(special), old db, db, seen.value, tx.now)
  }

  saved = access.pantry(db, user, seen.value.pantry_id)
  today = today_for_special_dates(db, seen.value, tx.now)
  log_and_apply(edit db, edit tx, seen.value, saved, :removed(special), (it, change_id) => {
    it.remove_special_date(special, seen.value.revision, change_id, today)
  })
}

export mutation log_no_answer(user: User, edit db: State, edit tx: Tx, id: Text) {
  claim succeeds == ((old db).pantries.row(id) is not none)
  claim if succeeds { logs_only(old db, db, id, tx.user_id, tx.now, :no_answer) }

  // So it makes no detail fresher, and by privacy.stet it changes no reply to a visitor.
  claim identical(db, State { ..old db, history: db.history, callers: db.callers })

  _ = access.pantry(db, user, id)
  _ = db.log(edit tx, id, :no_answer)
  callers.hang_up(edit db, user, id, tx.now)
}

export mutation add_note(user: User, edit db: State, edit tx: Tx, id: Text, note: CallNote) {
  claim succeeds == ((old db).pantries.row(id) is not none)
  claim if succeeds { logs_only(old db, db, id, tx.user_id, tx.now, :noted(note)) }

  _ = access.pantry(db, user, id)
  _ = db.log(edit tx, id, :noted(note))
}

// Returns the detail as the volunteer has left it.
fn record(
  edit db: State,
  edit tx: Tx,
  user: User,
  seen: SeenDetail,
  finding: Finding,
) -> SeenDetail {
  claim if succeeds and (old db).pantries.row(seen.pantry_id) is some(was) {
    logged = event_for(finding, value_of(was, finding.detail()))
    logs_only(old db, db, seen.pantry_id, tx.user_id, tx.now, logged)
      and pantry_rules.has_happened(logged, was, db.pantries.row(seen.pantry_id), tx.now)
      and does_to_special_dates(logged, old db, db, seen, tx.now)
  }

  (saved, now) = (access.pantry(db, user, seen.pantry_id), tx.now)
  event = event_for(finding, saved.detail(finding.detail()).value)
  left = log_and_apply(edit db, edit tx, seen, saved, event, (it, change_id) => {
    it.record(finding, seen.revision, change_id, now)
  })

  reports.answer(edit db, seen.pantry_id, seen.detail)
  left
}

// Logs `event`, and saves the pantry as `apply` leaves it. Returns the detail with the revision
// that it then has, so that the volunteer's own change doesn't stop their next.
//
// The entry comes first, since a new revision needs its id, and `apply` may still refuse. That's
// safe because a mutation is one transaction: if it fails, nothing is saved, not even the entry.
//
// It's `inline` so that the proofs of `State.rules` can follow it from each mutation.
inline fn log_and_apply(
  edit db: State,
  edit tx: Tx,
  seen: SeenDetail,
  take saved: Pantry,
  take event: Event,
  apply: fn(edit Pantry, Str) fails calls.CallError,
) -> SeenDetail {
  change_id = db.log(edit tx, seen.pantry_id, event)
  var changed = saved
  apply(edit changed, change_id)
  left = SeenDetail { ..seen, revision: changed.detail(seen.detail).revision() }
  db.pantries.put(seen.pantry_id, changed)
  left
}

fn event_for(finding: Finding, was: Value) -> Event {
  match finding {
    :corrected(value) if value != was => :corrected(was, value)
    :corrected(_) | :confirmed(_) => :confirmed(finding.detail())
    :doubted(detail) => :doubted(detail)
  }
}

// Returns the pantries' date, having checked that a special date can be changed from what was seen.
fn today_for_special_dates(db: State, seen: SeenDetail, now: Moment) -> Date {
  if seen.detail is not :hours { fail calls.invalid("Special dates are part of the hours.") }
  db.today(now) else fail calls.invalid("A coordinator has to choose a time zone first.")
}

// ## What the claims mean

// Whether the pantry is in the directory, and the detail hasn't changed since it was seen.
spec fn is_current(db: State, seen: SeenDetail) -> Bool {
  db.pantries.row(seen.pantry_id) is some(saved)
    and not saved.is_retired
    and revision_of(saved, seen.detail) == seen.revision
}

spec fn value_in(db: State, seen: SeenDetail) -> Value? {
  value_of(try db.pantries.row(seen.pantry_id), seen.detail)
}

// Openings may be saved in another order than they were typed in.
spec fn says_the_same(saved: Value, typed: Value) -> Bool {
  match (saved, typed) {
    (:hours(saved_hours), :hours(typed_hours)) => is_permutation(saved_hours, typed_hours)
    else => saved == typed
  }
}

// Whether the detail that was seen now has this standing and no report, while every other detail,
// pantry and report is as it was.
spec fn checks_only(before: State, after: State, seen: SeenDetail, standing: Standing) -> Bool {
  after.pantries.differs_only_at(before.pantries, seen.pantry_id)
    and before.pantries.row(seen.pantry_id) is some(was)
    and after.pantries.row(seen.pantry_id) is some(saved)
    and standing_of(saved, seen.detail) == standing
    and saved == match seen.detail {
      :hours => Pantry { ..was, hours: saved.hours }
      :address => Pantry { ..was, address: saved.address }
      :phone => Pantry { ..was, phone: saved.phone }
    }
    and reports.answers_only(before, after, seen.pantry_id, seen.detail)
    and identical(after, State {
      ..before,
      pantries: after.pantries,
      history: after.history,
      reports: after.reports,
    })
}

// Whether the hours that were seen are now out of date and `left` is current, while every standing,
// report and other pantry is as it was.
spec fn changes_special_dates_only(
  before: State,
  after: State,
  seen: SeenDetail,
  left: SeenDetail,
) -> Bool {
  after.pantries.differs_only_at(before.pantries, seen.pantry_id)
    and before.pantries.row(seen.pantry_id) is some(was)
    and after.pantries.row(seen.pantry_id) is some(saved)
    and saved == Pantry { ..was, hours: saved.hours, special_dates: saved.special_dates }
    and saved.hours.value == was.hours.value
    and saved.hours.standing == was.hours.standing
    and saved.hours.revision_number > seen.revision.number
    and left == SeenDetail { ..seen, revision: revision_of(saved, :hours) }
    and identical(after, State { ..before, pantries: after.pantries, history: after.history })
}

spec fn does_to_special_dates(
  event: Event,
  before: State,
  after: State,
  seen: SeenDetail,
  now: Moment,
) -> Bool {
  before.pantries.row(seen.pantry_id) is some(was)
    and after.pantries.row(seen.pantry_id) is some(saved)
    and pantry_rules.tells_special_dates(event, was.special_dates, saved.special_dates, now)
}
