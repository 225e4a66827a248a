// Proves that what a visitor is sent doesn't depend on anything that they may not know. It makes
// each call twice, on data that differs only in its secrets. Nothing runs this code.
import time { Date }
import server/backend { Now }
import ../share/details { Detail }
import ../share/hours { Weekday }
import ./account { Me }
import ./directory { Found }
import ./neighborhoods { NamedNeighborhood }
import ./reports
import ./search_rules { shown_rows }
import ./state { State }

// Every export that says `by anyone` and takes the State. Add a case for each new one.
pub type Request =
  | search(neighborhood_id: Text?, day: Weekday?, date: Date?)
  | neighborhoods
  | me
  | report(pantry_id: Text, detail: Detail)

type Reply = found(Found) | neighborhoods(List<NamedNeighborhood>) | me(Me?) | reported
type Outcome<E> = replied(Reply) | refused(E)

fn reply_to(db: State, now: Now, request: Request) -> Reply {
  match request {
    // Visitors may know how many are hidden, and the search claims that this is just that number.
    :search(neighborhood_id, day, date) => :found(Found {
      ..directory.search(db, now, neighborhood_id, day, date: date),
      hidden_count: 0,
    })
    :neighborhoods => :neighborhoods(neighborhoods.list(db))
    :me => :me(account.me(none, db))
    :report(pantry_id, detail) => {
      var draft = copy db

      // allow(lost-edit): only the reply matters here.
      reports.add(edit draft, now, pantry_id, detail)
      :reported
    }
  }
}

// A refusal can give a secret away too.
fn outcome<E>(call: fn() -> Reply fails E) -> Outcome<E> {
  :replied(call() catch refusal { return :refused(refusal) })
}

// `other` is given the same settings and neighborhoods, and shows the same pantries. All the rest
// may differ: its hidden pantries and those that were taken off, and its volunteers' names, notes
// and calls, and its reports, and any table that's added later.
pub fn only_shown_pantries_change_a_reply(
  db: State,
  edit other: State,
  now: Now,
  request: Request,
) -> ProofOnly<Bool> fails nothing {
  claim result

  other.periods = db.periods
  other.time_zone = db.time_zone
  other.neighborhoods = copy db.neighborhoods
  here = outcome(() => reply_to(db, now, request))
  there = outcome(() => reply_to(other, now, request))
  proof_only(if identical(shown_rows(db, now), shown_rows(other, now)) { identical(here, there) })
}
