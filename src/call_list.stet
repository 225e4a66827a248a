// The list that volunteers work from.
import time { Date }
import server/backend { Now, User }
import ../share/details { Detail }
import ../share/freshness { Freshness }
import ../share/special_dates { closed_through, is_closed_through }
import ./access
import ./call_order
import ./call_sheet { SheetEntry }
import ./callers { Line }
import ./pantry { Pantry }
import ./state { State }
import ./waiting

pub type Reason = call_order.Reason

pub data Question { key detail: Detail, freshness: Freshness }

pub data ListedCall {
  key id: Text,
  name: Text,
  neighborhood: Text,
  phone: Text,
  line: Line,
  reason: Reason,
  is_last: Bool,
  waits_until: Moment?,  // none unless it's waiting after "No answer"
  shown_until: Moment?,
  closed_through: Date?,
  questions: List<Question>,  // the details that aren't fresh
  reported: List<Detail>,
  latest: SheetEntry?,
}

export query get(user: User, db: State, now: Now) -> List<ListedCall> {
  // It has every pantry that hasn't been taken off, just once, and no other.
  claim succeeds and every (id, saved) in db.pantries.entries() {
    saved.is_retired or any call in result { call.id == id }
  }

  claim succeeds and result.all_distinct(call => call.id)
  claim succeeds and every call in result {
    db.pantries.row(call.id) is some(saved)
      and not saved.is_retired
      and is_true_call(call, saved, db, now)
  }

  claim succeeds and every later in 0..result.size {
    every earlier in 0..later { urgency(result[earlier]) <= urgency(result[later]) }
  }

  // The harm is that a neighborhood loses its last pantry while the volunteers are phoning others.
  claim succeeds and every later in 0..result.size {
    every earlier in 0..later {
      if result[later].is_last and result[later].reason is not :up_to_date {
        result[earlier].is_last and result[earlier].reason is not :up_to_date
      }
    }
  }

  // Nor may "No answer" put a pantry out of mind for more than two hours.
  claim succeeds and every call in result {
    if call.reason is :try_again_later or call.waits_until is not none {
      call.waits_until is some(end) and now < end <= now + 2h
    }
  }

  // Nor may a neighbor that's shut all week make a pantry look less urgent than it is.
  claim succeeds and every call in result {
    if db.pantries.row(call.id) is some(saved)
        and saved.is_trustworthy(db.periods, now)
        and every (id, other) in db.pantries.entries() {
          id == call.id or not call_order.counts_near(other, saved, db.periods, now, db.today(now))
        } {
      call.is_last
    }
  }

  (reports, today) = (access.reports(db, user), db.today(now))
  ordered =
    call_order.in_order(access.all_pantries(db, user), reports.keys(), db.periods, now, today)
  prove db.pantries.entries().all_distinct(row => row.0)
  prove every call in ordered { db.pantries.row(call.id) == call.pantry }
  prove every id: Text { reports.keys().has(id) == (db.reports.row(id) is not none) }
  prove every call in ordered {
    if call.pantry.is_trustworthy(db.periods, now) and every (id, other) in db.pantries.entries() {
      id == call.id or not call_order.counts_near(other, call.pantry, db.periods, now, today)
    } {
      call.is_last
    }
  }

  // This is a loop since the prover can't follow a `map` that reads the history.
  var listed = List<ListedCall>()
  for done, call in ordered {
    invariant listed.size == done and every i in 0..done {
      listed[i].id == ordered[i].id
        and listed[i].reason == group_of(ordered[i].reason, listed[i].waits_until)
        and listed[i].is_last == ordered[i].is_last
        and listed[i].shown_until == ordered[i].pantry.shown_until(db.periods, now)
        and is_true_call(listed[i], ordered[i].pantry, db, now)
    }

    needs_call = call.reason is not :up_to_date
    waits_until = if needs_call { waiting.wait_end(db, user, call.id, now) } else { none }
    listed.push(ListedCall {
      id: call.id,
      name: call.pantry.profile.name,
      neighborhood: access.neighborhood_name(db, call.pantry.profile.neighborhood_id),
      phone: call.pantry.phone.value,
      line: callers.line_to(db, user, call.id, now),
      reason: if waits_until is none { call.reason } else { call_order.while_waiting(call.reason) },
      is_last: call.is_last,
      waits_until,
      shown_until: call.pantry.shown_until(db.periods, now),
      closed_through: if today is some(date) {
        closed_through(call.pantry.special_dates, date)
      } else {
        none
      },
      questions: Detail.all
        .map(detail => Question {
          detail,
          freshness: call.pantry.trust(detail, db.periods, now).freshness,
        })
        .filter(question => question.freshness is not :fresh),
      reported: reports.get(call.id) else [],
      latest: call_sheet.newest_entries(db, user, call.id, 1).first(),
    })
  }

  with_waits_last(listed)
}

// Takes the calls in their usual order, and moves those that are waiting down to their places.
fn with_waits_last(take usual: List<ListedCall>) -> List<ListedCall> {
  claim is_permutation(result, old usual)
  claim every later in 0..result.size {
    every earlier in 0..later { place_of(result[earlier]) <= place_of(result[later]) }
  }

  // Ties keep their usual order, and so do those that aren't waiting.
  claim every later in 0..result.size {
    every earlier in 0..later {
      if place_of(result[earlier]) == place_of(result[later]) {
        appears_before(old usual, result[earlier], result[later])
      }
    }
  }

  var calls = usual
  calls.sort_by(call => place_of(call))
  calls
}

fn place_of(call: ListedCall) -> (Int, Bool, Moment) {
  (Int(call.reason), call.waits_until is not none, call.waits_until else Moment.epoch())
}

// ## What the claims mean

spec fn is_true_call(call: ListedCall, saved: Pantry, db: State, now: Moment) -> Bool {
  (all, reported, today) = (db.pantries.entries(), db.reports.row(call.id), db.today(now))
  usual = call_order.reason_by_rules(saved, all, reported is not none, db.periods, now, today)
  call.name == saved.profile.name
    and call.phone == saved.phone.value
    and call.reported == (reported else [])
    and call.is_last == call_order.is_last_trustworthy(saved, all, db.periods, now, today)
    and call.reason == group_of(usual, call.waits_until)
    and if usual is :up_to_date {
      call.waits_until is none
    } else {
      waiting.is_true_wait(call.waits_until, db, call.id, now)
    }
    and call.shown_until == saved.shown_until(db.periods, now)
    and match today {
      some(date) => is_closed_through(call.closed_through, saved.special_dates, date)
      none => call.closed_through is none
    }
}

spec fn group_of(usual: Reason, waits_until: Moment?) -> Reason {
  if waits_until is none or usual is :last_trustworthy { usual } else { :try_again_later }
}

// A pantry whose hours or address has no deadline counts as the most overdue.
spec fn urgency(call: ListedCall) -> (Int, Bool, Bool, Moment) {
  // The code goes by the order of Reason's cases. This notices if they're moved.
  group = match call.reason {
    :last_trustworthy => 1
    :neighborhood_has_none => 2
    :reported => 3
    :neighborhood_at_risk => 4
    :hidden => 5
    :aging => 6
    :try_again_later => 7
    :up_to_date => 8
  }

  if call.waits_until is some(end) { return (group, true, true, end) }
  (group, false, not call.is_last, call.shown_until else Moment.epoch())
}
