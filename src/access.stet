// Who may see what. Queries get their rows from these functions, and don't test the user
// themselves. Every account is a volunteer's, so an export that takes a `User` is for the whole
// team, and one that takes `Staff` is for coordinators.
import calls
import server/backend { Staff, User }
import server/private_rows
import ./history { Entry, team }
import ./pantry { Pantry }
import ./state { Neighborhood, State }

// Anyone may see these.
pub fn neighborhoods(db: State) -> List<(Text, Neighborhood)> { db.neighborhoods.all().to_list() }

pub fn neighborhood_name(db: State, id: Str) -> Text {
  db.neighborhoods.get(id)?.name else panic("a pantry's neighborhood exists")
}

// ## For the team
// A volunteer may see every pantry, even one that's hidden from visitors.

pub fn all_pantries(db: State, _volunteer: User) -> List<(Text, Pantry)> {
  db.pantries.all().to_list()
}

pub fn pantry(db: State, _volunteer: User, id: Str) -> Pantry { saved_pantry(db, id) }

pub fn pantry_to_manage(db: State, _coordinator: Staff, id: Str) -> Pantry { saved_pantry(db, id) }

fn saved_pantry(db: State, id: Str) -> Pantry {
  db.pantries.get(id) else fail calls.not_found("There's no such pantry.")
}

// Returns a pantry's entries with their ids, newest first. Nothing else can look inside an entry,
// as main.stet claims, and a query for visitors has no `User` to pass.
pub fn history(db: State, _volunteer: User, pantry_id: Str) -> List<(Text, Entry)> {
  reader = private_rows.read_as(team)
  db.history.all().under(pantry_id).reversed().to_list().map(((key, stored)) => {
    (key.1, copy (stored.read(reader) else panic("every entry is the team's")))
  })
}
