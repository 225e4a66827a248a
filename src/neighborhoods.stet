// The neighborhoods that a coordinator lists pantries under.
import calls
import unicode
import server/backend { Staff, Tx }
import ./access
import ./state { Neighborhood, State }

pub type NeighborhoodName = state.NeighborhoodName

pub data NamedNeighborhood { key id: Text, name: NeighborhoodName }

export query list(db: State) -> List<NamedNeighborhood> by anyone {
  access.neighborhoods(db)
    .map(((id, saved)) => NamedNeighborhood { id, name: saved.name })
    .sorted_by(neighborhood => unicode.name_key(neighborhood.name))
}

export mutation add(_: Staff, edit db: State, edit tx: Tx, name: NeighborhoodName) -> Text {
  id = tx.new_id()
  check_name_is_free(db, id, name)
  db.neighborhoods.insert(id, Neighborhood { name })
  id
}

fn check_name_is_free(db: State, id: Str, name: Str) {
  (holder_id, holder) = db.neighborhoods.find(it => it.name, unicode.name_key(name)) else return
  if holder_id != id {
    fail calls.invalid("There's already a neighborhood called {holder.name}.", field: "name")
  }
}
