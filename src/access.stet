// Who may see what. Queries get their rows from these functions, and don't test the user
// themselves. Every account is a volunteer's, so an export that takes a `User` is for the whole
// team, and one that takes `Staff` is for coordinators.
import ./state { Neighborhood, State }

// Anyone may see these.
pub fn neighborhoods(db: State) -> List<(Text, Neighborhood)> { db.neighborhoods.all().to_list() }
