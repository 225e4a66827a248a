// The list that volunteers work from.
import time { Date }
import server/backend { Now, User }
import ../share/details { Detail }
import ../share/freshness { Freshness }
import ../share/special_dates { closed_through, is_closed_through }
import ./access
import ./call_order { Call, group_of }
import ./call_sheet { SheetEntry }
import ./callers { Line }
import ./pantry { Pantry }
import ./state { State }
import ./waiting

pub type Reason = call_order.Reason

pub data Question { key detail: Detail, freshness: Freshness }

pub data ListedCall {
  key id: Text,
  name: Text,
  neighborhood: Text,
  phone: Text,
  line: Line,
  reason: Reason,
  is_last: Bool,
  waits_until: Moment?,  // none unless it's waiting after "No answer"
  shown_until: Moment?,
  closed_through: Date?,
  questions: List<Question>,  // the details that aren't fresh
  reported: List<Detail>,
  latest: SheetEntry?,
}

export query get(user: User, db: State, now: Now) -> List<ListedCall> {
  // It has every pantry that hasn't been taken off, just once, and no other.
  claim succeeds and every (id, saved) in db.pantries.entries() {
    saved.is_retired or any call in result { call.id == id }
  }

  claim succeeds and result.all_distinct(call => call.id)
  claim succeeds and every call in result {
    db.pantries.row(call.id) is some(saved)
      and not saved.is_retired
      and is_true_call(call, saved, db, now)
  }

  claim succeeds and every later in 0..result.size {
    every earlier in 0..later { urgency(result[earlier]) <= urgency(result[later]) }
  }

  // The harm is that a neighborhood loses its last pantry while the volunteers are phoning others.
  claim succeeds and every later in 0..result.size {
    every earlier in 0..later {
      if result[later].is_last and result[later].reason is not :up_to_date {
        result[earlier].is_last and result[earlier].reason is not :up_to_date
      }
    }
  }

  // Nor may "No answer" put a pantry out of mind for more than two hours.
  claim succeeds and every call in result {
    if call.reason is :try_again_later or call.waits_until is not none {
      call.waits_until is some(end) and now < end <= now + 2h
    }
  }

  // Nor may a neighbor that's shut all week make a pantry look less urgent than it is.
  claim succeeds and every call in result {
    if db.pantries.row(call.id) is some(saved) and stands_alone(call.id, saved, db, now) {
      call.is_last
    }
  }

  (reports, today) = (access.reports(db, user), db.today(now))
  prove every id: Text { reports.keys().has(id) == (db.reports.row(id) is not none) }
  calls =
    call_order.in_order(calls_with_waits(db, user, reports.keys(), now, today), db.periods, now)

  // This is a loop since the prover can't follow a `map` that reads the history.
  var rows = List<ListedCall>()
  for done, call in calls {
    invariant rows.size == done and every i in 0..done { is_row_of(rows[i], calls[i], db, now) }

    rows.push(row_for(call, reports.get(call.id) else [], db, user, now, today))
  }

  rows
}

// Returns a call for each pantry that belongs on the list, in no particular order.
fn calls_with_waits(
  db: State,
  user: User,
  reported_ids: [Text],
  now: Moment,
  today: Date?,
) -> List<Call> {
  proved require today == db.today(now)
  proved require every id: Text { reported_ids.has(id) == (db.reports.row(id) is not none) }
  claim every (id, saved) in db.pantries.entries() {
    saved.is_retired or any call in result { call.id == id }
  }

  claim result.all_distinct(call => call.id)
  claim every call in result {
    db.pantries.row(call.id) == call.pantry
      and not call.pantry.is_retired
      and has_true_rank(call, db, now)
  }

  claim every call in result {
    call.is_last or not stands_alone(call.id, call.pantry, db, now)
  }

  var calls =
    call_order.calls_to(access.all_pantries(db, user), reported_ids, db.periods, now, today)
  spec usual = calls
  prove db.pantries.entries().all_distinct(row => row.0)
  prove every call in usual { db.pantries.row(call.id) == call.pantry }
  prove every call in usual {
    if call.pantry.is_trustworthy(db.periods, now) and every (id, other) in db.pantries.entries() {
      id == call.id or not call_order.counts_near(other, call.pantry, db.periods, now, today)
    } {
      call.is_last
    }
  }

  for done in 0..calls.size {
    invariant calls.size == usual.size and every i in 0..calls.size {
      calls[i] == Call { ..usual[i], waits_until: calls[i].waits_until }
        and if i < done and usual[i].usual_reason is not :up_to_date {
          waiting.is_true_wait(calls[i].waits_until, db, usual[i].id, now)
        } else {
          calls[i].waits_until is none
        }
    }

    if calls[done].is_needed() {
      calls[done].waits_until = waiting.wait_end(db, user, calls[done].id, now)
    }
  }

  calls
}

fn row_for(
  call: Call,
  take reported: List<Detail>,
  db: State,
  user: User,
  now: Moment,
  today: Date?,
) -> ListedCall {
  Call { id, pantry, is_last, waits_until, .. } = call
  ListedCall {
    id,
    name: pantry.profile.name,
    neighborhood: access.neighborhood_name(db, pantry.profile.neighborhood_id),
    phone: pantry.phone.value,
    line: callers.line_to(db, user, id, now),
    reason: call.reason(),
    is_last,
    waits_until,
    shown_until: pantry.shown_until(db.periods, now),
    closed_through: if today is some(date) {
      closed_through(pantry.special_dates, date)
    } else {
      none
    },
    questions: Detail.all
      .map(detail => Question {
        detail,
        freshness: pantry.trust(detail, db.periods, now).freshness,
      })
      .filter(question => question.freshness is not :fresh),
    reported,
    latest: call_sheet.newest_entries(db, user, id, 1).first(),
  }
}

// ## What the claims mean

spec fn is_true_call(call: ListedCall, saved: Pantry, db: State, now: Moment) -> Bool {
  (all, reported, today) = (db.pantries.entries(), db.reports.row(call.id), db.today(now))
  usual = call_order.reason_by_rules(saved, all, reported is not none, db.periods, now, today)
  call.name == saved.profile.name
    and call.phone == saved.phone.value
    and call.reported == (reported else [])
    and call.is_last == call_order.is_last_trustworthy(saved, all, db.periods, now, today)
    and call.reason == group_of(usual, call.waits_until)
    and if usual is :up_to_date {
      call.waits_until is none
    } else {
      waiting.is_true_wait(call.waits_until, db, call.id, now)
    }
    and call.shown_until == saved.shown_until(db.periods, now)
    and match today {
      some(date) => is_closed_through(call.closed_through, saved.special_dates, date)
      none => call.closed_through is none
    }
}

// Whether it's trustworthy, and each of its neighbors is untrustworthy or on a break.
spec fn stands_alone(pantry_id: Text, saved: Pantry, db: State, now: Moment) -> Bool {
  saved.is_trustworthy(db.periods, now) and every (id, other) in db.pantries.entries() {
    id == pantry_id or not call_order.counts_near(other, saved, db.periods, now, db.today(now))
  }
}

// Whether its usual group, its wait and `is_last` are what the saved rows make them.
spec fn has_true_rank(call: Call, db: State, now: Moment) -> Bool {
  (all, today) = (db.pantries.entries(), db.today(now))
  is_reported = db.reports.row(call.id) is not none
  call.usual_reason
      == call_order.reason_by_rules(call.pantry, all, is_reported, db.periods, now, today)
    and call.is_last == call_order.is_last_trustworthy(call.pantry, all, db.periods, now, today)
    and (call.usual_reason is :last_trustworthy)
      == (call.is_last and call.usual_reason is not :up_to_date)
    and if call.usual_reason is :up_to_date {
      call.waits_until is none
    } else {
      waiting.is_true_wait(call.waits_until, db, call.id, now)
    }
}

spec fn is_row_of(row: ListedCall, call: Call, db: State, now: Moment) -> Bool {
  row.id == call.id
    and row.reason == group_of(call.usual_reason, call.waits_until)
    and row.is_last == call.is_last
    and row.waits_until == call.waits_until
    and row.shown_until == call.pantry.shown_until(db.periods, now)
    and is_true_call(row, call.pantry, db, now)
}

// A pantry whose hours or address has no deadline counts as the most overdue.
spec fn urgency(call: ListedCall) -> (Int, Bool, Bool, Moment) {
  // The code goes by the order of Reason's cases. This notices if they're moved.
  group = match call.reason {
    :last_trustworthy => 1
    :neighborhood_has_none => 2
    :reported => 3
    :neighborhood_at_risk => 4
    :hidden => 5
    :aging => 6
    :try_again_later => 7
    :up_to_date => 8
  }

  if call.waits_until is some(end) { return (group, true, true, end) }
  (group, false, not call.is_last, call.shown_until else Moment.epoch())
}
