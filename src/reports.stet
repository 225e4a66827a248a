// A visitor who finds a locked door or a dead line can say so. Anyone could send such a report, so
// it only asks the volunteers for a call, and changes nothing that other visitors see.
import calls
import server/backend { Now }
import ../share/details { Detail }
import ./access
import ./state { State, report_count }

// Reporting a detail twice is the same as reporting it once, so strangers can't fill the table.
export mutation add(edit db: State, now: Now, pantry_id: Text, detail: Detail) by anyone {
  claim succeeds
    == ((old db).pantries.row(pantry_id) is some(saved)
      and saved.is_trustworthy((old db).periods, now))
  claim if succeeds {
    every id: Text {
      every other: Detail {
        is_reported(db, id, other)
          == (is_reported(old db, id, other) or (id == pantry_id and other == detail))
      }
    }
  }

  claim identical(db, State { ..old db, reports: db.reports })

  if not access.is_shown(db, pantry_id, now) {
    fail calls.not_found("That pantry is no longer in the directory.")
  }

  reported = db.reports.get(pantry_id) else []
  if not reported.has(detail) { db.reports.put(pantry_id, reported + [detail]) }
}

// Whatever a volunteer finds out about a detail answers the reports of it.
pub fn answer(edit db: State, pantry_id: Str, detail: Detail) {
  claim answers_only(old db, db, pantry_id, detail)
  claim every id: Text {
    every other: Detail {
      report_count(db.reports.row(id), other) <= report_count((old db).reports.row(id), other)
    }
  }

  left = (db.reports.get(pantry_id) else return).filter(it => it != detail)
  if left.is_empty() { db.reports.remove(pantry_id) } else { db.reports.put(pantry_id, left) }
}

pub spec fn is_reported(db: State, pantry_id: Str, detail: Detail) -> Bool {
  db.reports.row(pantry_id) is some(reported) and reported.has(detail)
}

// Whether that detail has no report afterward, and all the other reports are as they were.
pub spec fn answers_only(before: State, after: State, pantry_id: Str, detail: Detail) -> Bool {
  every id: Text {
    every other: Detail {
      is_reported(after, id, other)
        == (is_reported(before, id, other) and not (id == pantry_id and other == detail))
    }
  }
}
