// The list that volunteers work from.
import server/backend { Now, User }
import ../share/details { Detail }
import ../share/freshness { Freshness }
import ./access
import ./call_order
import ./call_sheet { SheetEntry }
import ./callers { Line }
import ./state { State }

pub type Reason = call_order.Reason

pub data Question { key detail: Detail, freshness: Freshness }

pub data ListedCall {
  key id: Text,
  name: Text,
  neighborhood: Text,
  phone: Text,
  line: Line,
  reason: Reason,
  is_last: Bool,
  shown_until: Moment?,
  questions: List<Question>,  // the details that aren't fresh
  reported: List<Detail>,
  latest: SheetEntry?,
}

export query get(user: User, db: State, now: Now) -> List<ListedCall> {
  reports = access.reports(db, user)
  call_order.in_order(access.all_pantries(db, user), reports.keys(), db.periods, now)
    .map(call => ListedCall {
      id: call.id,
      name: call.pantry.profile.name,
      neighborhood: access.neighborhood_name(db, call.pantry.profile.neighborhood_id),
      phone: call.pantry.phone.value,
      line: callers.line_to(db, user, call.id, now),
      reason: call.reason,
      is_last: call.is_last,
      shown_until: call.pantry.shown_until(db.periods, now),
      questions: Detail.all
        .map(detail => Question {
          detail,
          freshness: call.pantry.trust(detail, db.periods, now).freshness,
        })
        .filter(question => question.freshness is not :fresh),
      reported: reports.get(call.id) else [],
      latest: call_sheet.newest_entries(db, user, call.id, 1).first(),
    })
}
