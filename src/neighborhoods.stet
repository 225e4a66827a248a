// The neighborhoods that a coordinator lists pantries under.
import calls { Edit, Seen }
import unicode
import server/backend { Now, Staff, Tx }
import ../share/hours { Weekday, has_opening_on }
import ./access
import ./names { reading_key }
import ./state { Neighborhood, State }

pub type NeighborhoodName = state.NeighborhoodName

pub data NamedNeighborhood { key id: Text, name: NeighborhoodName }

export query list(db: State) -> List<NamedNeighborhood> by anyone {
  access.neighborhoods(db)
    .map(((id, saved)) => NamedNeighborhood { id, name: saved.name })
    .sorted_by(neighborhood => unicode.name_key(neighborhood.name))
}

// `open_on` counts the shown pantries that have hours on each weekday, from Monday.
pub data Coverage {
  neighborhood: NamedNeighborhood,
  shown: Int,
  hidden: Int,
  open_on: List<Int>,
  may_remove: Bool,
}

export query coverage(_: Staff, db: State, now: Now) -> List<Coverage> {
  list(db).map(neighborhood => {
    shown = access.shown_hours(db, neighborhood.id, now)
    Coverage {
      neighborhood,
      shown: shown.size,
      hidden: access.hidden_count(db, neighborhood.id, now),
      open_on: Weekday.all.map(day => shown.count(hours => has_opening_on(hours, day))),
      may_remove: is_empty(db, neighborhood.id),
    }
  })
}

export mutation add(_: Staff, edit db: State, edit tx: Tx, name: NeighborhoodName) -> Text {
  id = tx.new_id()
  check_name_is_free(db, id, name)
  db.neighborhoods.insert(id, Neighborhood { name })
  id
}

export mutation rename(
  _: Staff,
  edit db: State,
  id: Text,
  change: Edit<NamedNeighborhood>,
) -> NamedNeighborhood {
  saved = db.neighborhoods.get(id) else fail calls.not_found("That neighborhood has been removed.")
  name = change.over(NamedNeighborhood { id, name: saved.name }).name
  check_name_is_free(db, id, name)
  db.neighborhoods.put(id, Neighborhood { name })
  NamedNeighborhood { id, name }
}

export mutation remove(_: Staff, edit db: State, seen: Seen<NamedNeighborhood>) {
  id = seen.value.id
  saved = db.neighborhoods.get(id) else return
  seen.check_unchanged(NamedNeighborhood { id, name: saved.name })
  if not is_empty(db, id) {
    fail calls.invalid("{saved.name} has pantries. Move them to another neighborhood first.")
  }

  db.neighborhoods.remove(id)
}

fn is_empty(db: State, id: Str) -> Bool { db.pantries.count_by(it => it.neighborhood, id) == 0 }

// The table's unique index tells more names apart than this does. If it didn't, the server wouldn't
// start on older data that has two which read the same.
fn check_name_is_free(db: State, id: Str, name: Str) {
  name_key = reading_key(name)
  for (holder_id, holder) in access.neighborhoods(db) {
    if holder_id != id and reading_key(holder.name) == name_key {
      fail calls.invalid("There's already a neighborhood called {holder.name}.", field: "name")
    }
  }
}
