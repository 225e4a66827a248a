// Names that a person would take for the same are the same, wherever one is saved.
import calls { Edit }
import server/scenarios { TestClient }
import ./main { play }
import ./neighborhoods { NamedNeighborhood, NeighborhoodName }
import ./pantries { Profile }
import ./pantry { PantryName }
import ./steps { add_pantry, signed_in }

with scenarios

type Gap = plain | doubled | no_break | tab | with_unseen_mark

table typed(gap: Gap) -> Str {
  :plain            => " "
  :doubled          => "  "
  :no_break         => "\u{a0}"
  :tab              => "\t"
  :with_unseen_mark => "\u{200b} \u{202c}"
}

data Spelling { before: Gap?, between: Gap, after: Gap?, is_curly: Bool, is_shouted: Bool }

fn Spelling.of(self, first: Str, second: Str) -> Text {
  (before, after) = (@before.map(typed) else "", @after.map(typed) else "")
  name = "{before}{first}{if @is_curly { "’" } else { "'" }}s{typed(@between)}{second}{after}"
  if @is_shouted { name.upper_ascii() } else { name }
}

type Way = add_pantry | rename_pantry | add_neighborhood | rename_neighborhood

fn save_name(admin: TestClient, way: Way, name: Str) {
  (pantry_name, place_name) = (PantryName.of(name) else never, NeighborhoodName.of(name) else never)
  match way {
    :add_pantry => _ = add_pantry(admin, pantry_name, "Riverside")
    :rename_pantry => {
      id = add_pantry(admin, spare_name(admin), "Riverside")
      was = admin.send(Server.pantries.get(id)).profile
      renamed = Profile { ..was, name: pantry_name }
      _ = admin.send(Server.pantries.set_profile(id, Edit.of(was, renamed)))
    }
    :add_neighborhood => _ = admin.send(Server.neighborhoods.add(place_name))
    :rename_neighborhood => {
      spare = NeighborhoodName.of(spare_name(admin)) else never
      was = NamedNeighborhood { id: admin.send(Server.neighborhoods.add(spare)), name: spare }
      renamed = NamedNeighborhood { ..was, name: place_name }
      _ = admin.send(Server.neighborhoods.rename(was.id, Edit.of(was, renamed)))
    }
  }
}

fn spare_name(admin: TestClient) -> PantryName {
  count = admin.send(Server.pantries.list()).size + admin.send(Server.neighborhoods.list()).size
  PantryName.of("Spare {count}") else never
}

test "a name is taken however it's spaced, and one that reads differently isn't" (
  way: Way,
  first: Spelling,
  second: Spelling,
) {
  set_time_limit(5m)
  play(() => {
    admin = signed_in("admin")
    save_name(admin, way, first.of("Mary", "Corner"))
    expect save_name(admin, way, second.of("Mary", "Corner")) fails e and e.field == "name"
    save_name(admin, way, second.of("Mary", "Corners"))
    save_name(admin, way, second.of("Mary", "Cor ner"))
  })
}
