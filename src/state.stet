// What the server saves. Rows are held in memory, and each change is synced to a log on disk before
// the reply is sent. `State.rules` runs after every change, and its sections are in
// state_rules.stet.
import time { Date }
import tzdata
import unicode
import zone { Zone }
import server/members
import server/private_rows { Private }
import server/saved_state
import server/store
import ../share/details { Detail }
import ../share/freshness { TrustPeriods }
import ./history { Entry, Event, team }
import ./pantry { Pantry }
import ./roles { Role }
import ./search_rules { today_of }
import ./state_rules

// A form shows the message that follows each `where`.
pub type UserName = Text
  where not it.is_blank() and it.char_count() <= 100, "Enter a name of up to 100 characters."

pub type NeighborhoodName = Text
  where not it.is_blank() and it.char_count() <= 60, "Enter a name of up to 60 characters."

pub data Neighborhood { name: NeighborhoodName }

pub data NeighborhoodIndexes { name: store.Index<Text> }

pub NeighborhoodIndexes is store.Indexes<Text, Neighborhood> {
  fn add_keys(edit self, _id: Text, neighborhood: Neighborhood) {
    @name.add_unique(unicode.name_key(neighborhood.name))
  }
}

pub data PantryIndexes { neighborhood: store.Index<Text> }

pub PantryIndexes is store.Indexes<Text, Pantry> {
  fn add_keys(edit self, _id: Text, pantry: Pantry) {
    @neighborhood.add(pantry.profile.neighborhood_id)
  }
}

pub data Caller { user_id: Text, since: Moment }

pub type State {
  pub periods: TrustPeriods = TrustPeriods {},
  pub time_zone: Text? = none,  // such as America/Chicago

  // By user id. Show these to other volunteers, and not email addresses.
  pub names: store.Table<Text, UserName> = store.Table(),
  pub neighborhoods: store.Table<Text, Neighborhood, store.InMemory, NeighborhoodIndexes> =
    store.Table(),
  pub pantries: store.Table<Text, Pantry, store.InMemory, PantryIndexes> = store.Table(),

  // By pantry id and then entry id, which puts a pantry's entries together, oldest first.
  pub history: store.Table<(Text, Text), Private<Entry>> = store.Table(),
  pub callers: store.Table<Text, Caller> = store.Table(),  // by pantry id

  // The details that visitors have said are wrong, by pantry id.
  pub reports: store.Table<Text, List<Detail>> = store.Table(),
}

pub State is store.Tables

// These are none until a coordinator has chosen the pantries' time zone.
pub fn State.local_zone(self) -> Zone? { tzdata.load(try @time_zone) }

pub fn State.today(self, now: Moment) -> Date? {
  claim result == today_of(self, now)

  (try @local_zone()).to_local(now).date
}

// Returns the new entry's id.
pub fn State.log(edit self, edit tx: saved_state.Tx, pantry_id: Str, take event: Event) -> Text {
  claim logs_only(old self, self, pantry_id, tx.user_id, tx.now, old event)
  claim (old self).history.row((pantry_id, result)) is none
    and @history.differs_only_at((old self).history, (pantry_id, result))

  if tx.user_id == "" { panic("only a volunteer's call is logged") }
  name = @names.get(tx.user_id) else panic("every account is given a name")
  entry = Entry { at: tx.now, user_id: tx.user_id, name, event }
  entry_id = tx.new_id()
  @history.insert((pantry_id, entry_id), Private(team, entry))
  entry_id
}

// Whether the history has gained that user's entry, under that pantry, and is otherwise as it was.
pub spec fn logs_only(
  before: State,
  after: State,
  pantry_id: Text,
  user_id: Text,
  at: Moment,
  event: Event,
) -> Bool {
  entry = Entry { at, user_id, name: before.names.row(user_id), event }
  any entry_id: Text {
    before.history.row((pantry_id, entry_id)) is none
      and after.history.row((pantry_id, entry_id)) == Private(team, entry)
      and after.history.differs_only_at(before.history, (pantry_id, entry_id))
  }
}

pub const database = saved_state.Database<State>.new()

// Users sign in with an email address that they've shown is theirs. Their session is in a cookie.
pub const store_options: saved_state.Options = saved_state.Options {
  members: members.Options {
    token_transport: :cookie,
    names: :confirmed_emails,
    top_role: Role.admin.rank(),  // so that an admin who leaves can be removed by another
  },
}

pub State is saved_state.Stored {
  keeps_members = true
  keeps_jobs = true
  staff_role = Role.coordinator.rank()  // The lowest rank for an export that takes `Staff`.

  // This runs after every change, whichever mutation made it.
  fn rules(before: State, after: State, edit tx: saved_state.Tx) {
    // A new table won't compile until it's listed here, so that it isn't left with no rules.
    State {
      periods: _,
      time_zone: _,
      names: _,
      neighborhoods: _,
      pantries,
      history: _,
      callers: _,
      reports: _,
    } = after

    // One `proved require` has to be in this function. Stet then passes those in the sections on to
    // the mutations too, and doesn't ask for them here, of any two states at all.
    nobody_deletes_a_pantry = tx.keeps_rule(
      "a pantry is never deleted",
      pantries.all_changes(before.pantries, (_, _, new_row) => new_row is not none),
    )
    proved require nobody_deletes_a_pantry

    state_rules.check_roles(before, after, edit tx)
    state_rules.check_freshness(before, after, edit tx)
    state_rules.check_revisions(before, after, edit tx)
    state_rules.check_history(before, after, edit tx)
    state_rules.check_reports(before, after, edit tx)
  }

  // These are true of all the rows, and a new release tests them when it starts.
  fn invariants(before: State, after: State, edit checks: saved_state.Checks) {
    State { neighborhoods, pantries, reports, .. } = after

    neighborhood_exists = checks.keeps_rule(
      "a pantry's neighborhood exists",
      pantries.all_new_values(
        before.pantries,
        pantry => pantry.profile.neighborhood_id,
        id => neighborhoods.has(id),
      ),
    )
    proved require neighborhood_exists

    neighborhood_stays = checks.keeps_rule(
      "a neighborhood that has pantries isn't removed",
      neighborhoods.all_changes(before.neighborhoods, (id, _, _) => {
        neighborhoods.has(id) or pantries.count_by(it => it.neighborhood, id) == 0
      }),
    )
    proved require neighborhood_stays

    // An empty row would keep its pantry on the call list with nothing to ask about.
    report_names_a_detail = checks.keeps_rule(
      "a report names a detail",
      reports.all_changes(before.reports, (_, _, new_row) => new_row?.is_empty() != true),
    )
    proved require report_names_a_detail
  }
}

pub fn report_count(reported: List<Detail>?, detail: Detail) -> Int {
  (reported else return 0).count(it => it == detail)
}
