// Who may see what. Queries get their rows from these functions, and don't test the user
// themselves. Every account is a volunteer's, so an export that takes a `User` is for the whole
// team, and one that takes `Staff` is for coordinators.
import calls
import zone { Zone }
import server/backend { Staff, User }
import server/private_rows
import ../share/details { Detail }
import ../share/hours { Hours }
import ../share/schedule { When }
import ./history { Entry, Event, team }
import ./listing { Listing, listing_for }
import ./pantry { Pantry }
import ./search_rules {
  fits, has_true_outlook, is_near, is_showable, is_true_listing, schedule_of, shown_rows,
}
import ./state { Caller, Neighborhood, State }

// ## For anyone

pub fn neighborhoods(db: State) -> List<(Text, Neighborhood)> { db.neighborhoods.all().to_list() }

pub fn neighborhood_name(db: State, id: Str) -> Text {
  db.neighborhoods.get(id)?.name else panic("a pantry's neighborhood exists")
}

// Returns the pantries that a visitor's search finds, in one neighborhood or else in all of them.
pub fn listings(
  db: State,
  neighborhood_id: Text?,
  when: When,
  local_zone: Zone?,
  now: Moment,
) -> List<Listing> {
  claim every shown in result {
    db.pantries.row(shown.id) is some(saved)
      and is_near(saved, neighborhood_id)
      and fits(schedule_of(saved, when), local_zone, now)
      and is_true_listing(shown, saved, db, now)
      and has_true_outlook(shown, schedule_of(saved, when), local_zone, now)
  }

  claim every (id, saved) in db.pantries.entries() {
    if is_showable(saved, db.periods, now)
        and is_near(saved, neighborhood_id)
        and fits(schedule_of(saved, when), local_zone, now) {
      any shown in result { shown.id == id }
    }
  }

  claim result.all_distinct(shown => shown.id)

  nearby = shown_pantries(db, now).filter(((_, saved)) => is_in(saved, neighborhood_id))
  prove db.pantries.entries().all_distinct(row => row.0)
  prove nearby.all_distinct(row => row.0)
  nearby.filter_map(((id, saved)) => {
    neighborhood = neighborhood_name(db, saved.profile.neighborhood_id)
    listing_for(id, saved, neighborhood, db.periods, when, local_zone, now)
  })
}

// Returns the usual hours of each pantry that visitors may see in that neighborhood.
pub fn shown_hours(db: State, neighborhood_id: Text, now: Moment) -> List<Hours> {
  shown_pantries(db, now)
    .filter(((_, saved)) => is_in(saved, neighborhood_id))
    .map(((_, saved)) => saved.hours.value)
}

fn shown_pantries(db: State, now: Moment) -> List<(Text, Pantry)> {
  claim identical(result, shown_rows(db, now))

  db.pantries.all().to_list().into_filtered(((_, saved)) => saved.is_trustworthy(db.periods, now))
}

pub fn is_shown(db: State, id: Str, now: Moment) -> Bool {
  claim result == shown_rows(db, now).any(row => row.0 == id)

  db.pantries.get(id) is some(saved) and saved.is_trustworthy(db.periods, now)
}

// This is all that a visitor may know about the others.
pub fn hidden_count(db: State, neighborhood_id: Text?, now: Moment) -> Int {
  db.pantries.all()
    .values()
    .count(saved => is_in(saved, neighborhood_id) and saved.visibility(db.periods, now) is :hidden)
}

fn is_in(saved: Pantry, neighborhood_id: Text?) -> Bool {
  neighborhood_id is none or neighborhood_id == saved.profile.neighborhood_id
}

// ## For the team
// A volunteer may see every pantry, even one that's hidden from visitors.

pub fn all_pantries(db: State, _volunteer: User) -> List<(Text, Pantry)> {
  db.pantries.all().to_list()
}

pub fn pantry(db: State, _volunteer: User, id: Str) -> Pantry { saved_pantry(db, id) }

pub fn reports(db: State, _volunteer: User) -> Map<Text, List<Detail>> { db.reports.all().to_map() }

pub fn caller(db: State, _volunteer: User, pantry_id: Str) -> Caller? { db.callers.get(pantry_id) }

pub fn pantries_to_manage(db: State, _coordinator: Staff) -> List<Pantry> {
  db.pantries.all().values()
}

pub fn pantry_to_manage(db: State, _coordinator: Staff, id: Str) -> Pantry { saved_pantry(db, id) }

fn saved_pantry(db: State, id: Str) -> Pantry {
  db.pantries.get(id) else fail calls.not_found("There's no such pantry.")
}

// Returns a pantry's newest entries of the kinds that are wanted, with their ids. Nothing else can
// look inside an entry, as main.stet claims, and a query for visitors has no `User` to pass.
pub fn history(
  db: State,
  _volunteer: User,
  pantry_id: Str,
  count: Size,
  is_wanted: pure fn(Event) -> Bool,
) -> List<(Text, Entry)> {
  claim every (id, entry) in result {
    saved_entry(db, pantry_id, id) == entry and is_wanted(entry.event)
  }

  // It starts with the newest that's wanted, if there is one.
  claim every id: Text {
    if count > 0 and saved_entry(db, pantry_id, id) is some(entry) and is_wanted(entry.event) {
      result.first() is some((newest_id, _)) and id <= newest_id
    }
  }

  reader = private_rows.read_as(team)
  var found = List<(Text, Entry)>()
  for row in db.history.all().under(pantry_id).reversed() {
    invariant every id: Text {
      if saved_entry(db, pantry_id, id) is some(entry) and is_wanted(entry.event) {
        if found.first() is some((newest_id, _)) {
          id <= newest_id
        } else {
          _rest.rows_left().get((pantry_id, id)) is not none
        }
      }
    }

    if found.size == count { break }
    wanted = row.read(stored => {
      entry = stored.read(reader) else panic("every entry is the team's")
      if is_wanted(entry.event) { some(copy entry) } else { none }
    })

    if wanted is some(entry) { found.push((row.key().1, entry)) }
  }

  found
}

pub spec fn saved_entry(db: State, pantry_id: Str, id: Str) -> Entry? {
  (try db.history.row((pantry_id, id))).read(private_rows.read_as(team))
}
