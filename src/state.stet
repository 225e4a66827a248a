// What the server saves, and the rules that every change has to follow. Rows are held in memory,
// and each change is synced to a log on disk before the reply is sent.
import time { Date }
import tzdata
import unicode
import zone { Zone }
import server/members
import server/private_rows { Private }
import server/saved_state
import server/store
import ../share/details { Detail }
import ../share/freshness { TrustPeriods }
import ./history { Entry, Event, team }
import ./pantry { Pantry }
import ./pantry_rules
import ./roles { Role }
import ./search_rules { today_of }

// A form shows the message that follows each `where`.
pub type UserName = Text
  where not it.is_blank() and it.char_count() <= 100, "Enter a name of up to 100 characters."

pub type NeighborhoodName = Text
  where not it.is_blank() and it.char_count() <= 60, "Enter a name of up to 60 characters."

pub data Neighborhood { name: NeighborhoodName }

pub data NeighborhoodIndexes { name: store.Index<Text> }

pub NeighborhoodIndexes is store.Indexes<Text, Neighborhood> {
  fn add_keys(edit self, _id: Text, neighborhood: Neighborhood) {
    @name.add_unique(unicode.name_key(neighborhood.name))
  }
}

pub data PantryIndexes { neighborhood: store.Index<Text> }

pub PantryIndexes is store.Indexes<Text, Pantry> {
  fn add_keys(edit self, _id: Text, pantry: Pantry) {
    @neighborhood.add(pantry.profile.neighborhood_id)
  }
}

pub data Caller { user_id: Text, since: Moment }

pub type State {
  pub periods: TrustPeriods = TrustPeriods {},
  pub time_zone: Text? = none,  // such as America/Chicago

  // By user id. Show these to other volunteers, and not email addresses.
  pub names: store.Table<Text, UserName> = store.Table(),
  pub neighborhoods: store.Table<Text, Neighborhood, store.InMemory, NeighborhoodIndexes> =
    store.Table(),
  pub pantries: store.Table<Text, Pantry, store.InMemory, PantryIndexes> = store.Table(),

  // By pantry id and then entry id, which puts a pantry's entries together, oldest first.
  pub history: store.Table<(Text, Text), Private<Entry>> = store.Table(),
  pub callers: store.Table<Text, Caller> = store.Table(),  // by pantry id

  // The details that visitors have said are wrong, by pantry id.
  pub reports: store.Table<Text, List<Detail>> = store.Table(),
}

pub State is store.Tables

// These are none until a coordinator has chosen the pantries' time zone.
pub fn State.local_zone(self) -> Zone? { tzdata.load(try @time_zone) }

pub fn State.today(self, now: Moment) -> Date? {
  claim result == today_of(self, now)

  (try @local_zone()).to_local(now).date
}

// Returns the new entry's id.
pub fn State.log(edit self, edit tx: saved_state.Tx, pantry_id: Str, take event: Event) -> Text {
  claim logs_only(old self, self, pantry_id, tx.user_id, tx.now, old event)
  claim (old self).history.row((pantry_id, result)) is none
    and @history.differs_only_at((old self).history, (pantry_id, result))

  if tx.user_id == "" { panic("only a volunteer's call is logged") }
  name = @names.get(tx.user_id) else panic("every account is given a name")
  entry = Entry { at: tx.now, user_id: tx.user_id, name, event }
  entry_id = tx.new_id()
  @history.insert((pantry_id, entry_id), Private(team, entry))
  entry_id
}

// Whether the history has gained that user's entry, under that pantry, and is otherwise as it was.
pub spec fn logs_only(
  before: State,
  after: State,
  pantry_id: Text,
  user_id: Text,
  at: Moment,
  event: Event,
) -> Bool {
  entry = Entry { at, user_id, name: before.names.row(user_id), event }
  any entry_id: Text {
    before.history.row((pantry_id, entry_id)) is none
      and after.history.row((pantry_id, entry_id)) == Private(team, entry)
      and after.history.differs_only_at(before.history, (pantry_id, entry_id))
  }
}

pub const database = saved_state.Database<State>.new()

// Users sign in with an email address that they've shown is theirs. Their session is in a cookie.
pub const store_options: saved_state.Options = saved_state.Options {
  members: members.Options {
    token_transport: :cookie,
    names: :confirmed_emails,
    top_role: Role.admin.rank(),  // so that an admin who leaves can be removed by another
  },
}

pub State is saved_state.Stored {
  keeps_members = true
  keeps_jobs = true
  staff_role = Role.coordinator.rank()  // The lowest rank for an export that takes `Staff`.

  // This runs after every change, whichever mutation made it. If a rule is broken, nothing is
  // saved. `proved require` has `stet prove` show that no mutation can break one.
  fn rules(before: State, after: State, edit tx: saved_state.Tx) {
    State { periods, time_zone, names, neighborhoods, pantries, history, callers, reports } = after
    is_coordinator = tx.role >= Role.coordinator.rank()

    only_own_name = names.all_changes(before.names, (member_id, _, _) => member_id == tx.user_id)
    tx.guard_rule("only a coordinator can set someone else's name", only_own_name or is_coordinator)

    kept_neighborhoods = tx.keeps_rule(
      "only a coordinator can change the neighborhoods",
      neighborhoods.all_changes(before.neighborhoods, (_, _, _) => is_coordinator),
    )
    proved require kept_neighborhoods

    kept_policy = tx.keeps_rule(
      "only a coordinator can set the trust periods and the time zone",
      is_coordinator or (periods == before.periods and time_zone == before.time_zone),
    )
    proved require kept_policy

    kept_listings = tx.keeps_rule(
      "only a coordinator can list a pantry, describe it or take it off",
      pantries.all_changes(before.pantries, (_, was, now) => {
        is_coordinator or (was?.profile == now?.profile and was?.is_retired == now?.is_retired)
      }),
    )
    proved require kept_listings

    kept_pantries = tx.keeps_rule(
      "a pantry is never deleted",
      pantries.all_changes(before.pantries, (_, _, now) => now is not none),
    )
    proved require kept_pantries

    kept_signed_in = tx.keeps_rule(
      "a visitor can't change a pantry",
      pantries.all_changes(before.pantries, (_, _, _) => is_coordinator or tx.user_id != ""),
    )
    proved require kept_signed_in

    kept_separate = tx.keeps_rule(
      "confirming one detail never refreshes another",
      pantries.all_changes(
        before.pantries,
        (_, was, now) => pantry_rules.changed_details(was, now) <= 1,
      ),
    )
    proved require kept_separate

    kept_dated = tx.keeps_rule(
      "a detail is dated by when it was confirmed",
      pantries.all_changes(
        before.pantries,
        (_, was, now) => pantry_rules.is_dated(was, now, tx.now),
      ),
    )
    proved require kept_dated

    kept_unconfirmed = tx.keeps_rule(
      "a new pantry's details are unconfirmed",
      pantries.all_changes(
        before.pantries,
        (_, was, now) => pantry_rules.starts_unconfirmed(was, now),
      ),
    )
    proved require kept_unconfirmed

    // With the rule on dates, this keeps it hidden until someone confirms or corrects its hours.
    kept_hidden = tx.keeps_rule(
      "a pantry that's put back has no confirmed hours",
      pantries.all_changes(
        before.pantries,
        (_, was, now) => pantry_rules.comes_back_unconfirmed(was, now),
      ),
    )
    proved require kept_hidden

    kept_aging = tx.keeps_rule(
      "no special date makes a detail fresher",
      pantries.all_changes(
        before.pantries,
        (_, was, now) => pantry_rules.special_dates_confirm_nothing(was, now),
      ),
    )
    proved require kept_aging

    kept_special_dates = tx.keeps_rule(
      "a pantry that's taken off keeps its special dates as they are",
      pantries.all_changes(
        before.pantries,
        (_, was, now) => pantry_rules.keeps_special_dates_while_off(was, now),
      ),
    )
    proved require kept_special_dates

    kept_revised = tx.keeps_rule(
      "a detail that's changed gets a new revision",
      pantries.all_changes(before.pantries, (_, was, now) => pantry_rules.is_revised(was, now)),
    )
    proved require kept_revised

    kept_logged = tx.keeps_rule(
      "every change to a detail goes in the history",
      pantries.all_changes(before.pantries, (id, was, now) => {
        pantry_rules.changed_details(was, now) == 0
          or history.count_under(id) > before.history.count_under(id)
      }),
    )
    proved require kept_logged

    // A restore winds back a revision's number, but an entry's id is never given out again.
    kept_unique = tx.keeps_rule(
      "a new revision has the id of its entry in the history",
      pantries.all_changes(before.pantries, (id, was, now) => {
        (some(earlier), some(later)) = (was, now) else return true
        Detail.all.all(detail => {
          revision = pantry_rules.revision_of(later, detail)
          revision == pantry_rules.revision_of(earlier, detail)
            or (history.has((id, revision.change_id))
              and not before.history.has((id, revision.change_id)))
        })
      }),
    )
    proved require kept_unique

    kept_history = tx.keeps_rule(
      "the history is never rewritten",
      history.all_old_rows(before.history, _ => false),
    )
    proved require kept_history

    reader = private_rows.read_as(team)
    kept_signed = tx.keeps_rule(
      "a history entry says who made it, and when",
      history.all_changes(before.history, (_, _, stored) => {
        stored is some(row)
          and row.read(reader) is some(entry)
          and tx.user_id != ""
          and entry.user_id == tx.user_id
          and entry.at == tx.now
      }),
    )
    proved require kept_signed

    kept_named = tx.keeps_rule(
      "a history entry has the name that its author had when they made it",
      history.all_changes(before.history, (_, _, stored) => {
        stored is some(row)
          and row.read(reader) is some(entry)
          and entry.name is some(name)
          and before.names.get(tx.user_id) == name
      }),
    )
    proved require kept_named

    kept_truthful = tx.keeps_rule(
      "a history entry says what happened to its pantry",
      history.all_changes(before.history, ((id, _), _, stored) => {
        stored is some(row)
          and row.read(reader) is some(entry)
          and pantry_rules.has_happened(
            entry.event,
            before.pantries.get(id),
            pantries.get(id),
            tx.now,
          )
      }),
    )
    proved require kept_truthful

    kept_exact = tx.keeps_rule(
      "a history entry says which special date was added or removed",
      history.all_changes(before.history, ((id, _), _, stored) => {
        stored is some(row)
          and row.read(reader) is some(entry)
          and before.pantries.get(id) is some(was)
          and pantries.get(id) is some(now)
          and pantry_rules.tells_special_dates(
            entry.event, was.special_dates, now.special_dates, tx.now,
          )
      }),
    )
    proved require kept_exact

    kept_callers = tx.keeps_rule(
      "nobody starts a call in someone else's name",
      callers.all_new_values(before.callers, caller => caller.user_id, id => id == tx.user_id),
    )
    proved require kept_callers

    kept_reports = tx.keeps_rule(
      "a report lasts until a volunteer checks that detail",
      reports.all_changes(before.reports, (id, was, now) => {
        Detail.all.all(detail => {
          was?.has(detail) != true
            or now?.has(detail) == true
            or (tx.user_id != ""
              and history.count_under(id) > before.history.count_under(id)
              and pantry_rules.is_checked(
                before.pantries.get(id),
                pantries.get(id),
                detail,
                tx.now,
              ))
        })
      }),
    )
    proved require kept_reports

    // Anyone can send a report, so this is what stops a stranger from filling the table.
    kept_reported = tx.keeps_rule(
      "a new report is about a pantry that visitors can see, and isn't a repeat",
      reports.all_changes(before.reports, (id, was, now) => {
        Detail.all.all(detail => {
          report_count(now, detail) <= report_count(was, detail)
            or (report_count(now, detail) == 1
              and pantries.get(id) is some(pantry)
              and pantry.is_trustworthy(periods, tx.now))
        })
      }),
    )
    proved require kept_reported
  }

  // These are true of all the rows, and a new release tests them when it starts.
  fn invariants(before: State, after: State, edit checks: saved_state.Checks) {
    State { neighborhoods, pantries, reports, .. } = after

    kept_placed = checks.keeps_rule(
      "a pantry's neighborhood exists",
      pantries.all_new_values(
        before.pantries,
        pantry => pantry.profile.neighborhood_id,
        id => neighborhoods.has(id),
      ),
    )
    proved require kept_placed

    kept_occupied = checks.keeps_rule(
      "a neighborhood that has pantries isn't removed",
      neighborhoods.all_changes(before.neighborhoods, (id, _, _) => {
        neighborhoods.has(id) or pantries.count_by(it => it.neighborhood, id) == 0
      }),
    )
    proved require kept_occupied

    // An empty row would keep its pantry on the call list with nothing to ask about.
    kept_specific = checks.keeps_rule(
      "a report names a detail",
      reports.all_changes(before.reports, (_, _, now) => now?.is_empty() != true),
    )
    proved require kept_specific
  }
}

pub fn report_count(reported: List<Detail>?, detail: Detail) -> Int {
  (reported else return 0).count(it => it == detail)
}
