// The rules that every change has to follow, in the sections that `State.rules` runs. If one is
// broken, nothing is saved. Each `proved require` has `stet prove` show that no mutation can break
// the rule above it, and state.tests breaks each on purpose.
import server/private_rows
import server/saved_state { Tx }
import ../share/details { Detail }
import ./history { Entry, team }
import ./pantry_rules
import ./roles { Role }
import ./state { State, report_count }

// ## Who may change what

pub fn check_roles(before: State, after: State, edit tx: Tx) {
  State { periods, time_zone, names, neighborhoods, pantries, callers, .. } = after
  is_coordinator = tx.role >= Role.coordinator.rank()

  only_own_name = names.all_changes(before.names, (member_id, _, _) => member_id == tx.user_id)
  tx.guard_rule("only a coordinator can set someone else's name", only_own_name or is_coordinator)

  coordinator_sets_neighborhoods = tx.keeps_rule(
    "only a coordinator can change the neighborhoods",
    neighborhoods.all_changes(before.neighborhoods, (_, _, _) => is_coordinator),
  )
  proved require coordinator_sets_neighborhoods

  coordinator_sets_policy = tx.keeps_rule(
    "only a coordinator can set the trust periods and the time zone",
    is_coordinator or (periods == before.periods and time_zone == before.time_zone),
  )
  proved require coordinator_sets_policy

  coordinator_lists_pantries = tx.keeps_rule(
    "only a coordinator can list a pantry, describe it or take it off",
    pantries.all_changes(before.pantries, (_, old_row, new_row) => {
      is_coordinator
        or (old_row?.profile == new_row?.profile and old_row?.is_retired == new_row?.is_retired)
    }),
  )
  proved require coordinator_lists_pantries

  visitors_change_no_pantry = tx.keeps_rule(
    "a visitor can't change a pantry",
    pantries.all_changes(before.pantries, (_, _, _) => is_coordinator or tx.user_id != ""),
  )
  proved require visitors_change_no_pantry

  callers_name_themselves = tx.keeps_rule(
    "nobody starts a call in someone else's name",
    callers.all_new_values(before.callers, caller => caller.user_id, id => id == tx.user_id),
  )
  proved require callers_name_themselves
}

// ## What makes a detail fresh

pub fn check_freshness(before: State, after: State, edit tx: Tx) {
  one_detail_at_a_time = tx.keeps_rule(
    "confirming one detail never refreshes another",
    after.pantries.all_changes(before.pantries, (_, old_row, new_row) => {
      pantry_rules.changed_details(old_row, new_row) <= 1
    }),
  )
  proved require one_detail_at_a_time

  dated_when_confirmed = tx.keeps_rule(
    "a detail is dated by when it was confirmed",
    after.pantries.all_changes(before.pantries, (_, old_row, new_row) => {
      pantry_rules.is_dated(old_row, new_row, tx.now)
    }),
  )
  proved require dated_when_confirmed

  starts_unconfirmed = tx.keeps_rule(
    "a new pantry's details are unconfirmed",
    after.pantries.all_changes(before.pantries, (_, old_row, new_row) => {
      pantry_rules.starts_unconfirmed(old_row, new_row)
    }),
  )
  proved require starts_unconfirmed

  // With the rule on dates, this keeps it hidden until someone confirms or corrects its hours.
  comes_back_unconfirmed = tx.keeps_rule(
    "a pantry that's put back has no confirmed hours",
    after.pantries.all_changes(before.pantries, (_, old_row, new_row) => {
      pantry_rules.comes_back_unconfirmed(old_row, new_row)
    }),
  )
  proved require comes_back_unconfirmed

  special_dates_confirm_nothing = tx.keeps_rule(
    "no special date makes a detail fresher",
    after.pantries.all_changes(before.pantries, (_, old_row, new_row) => {
      pantry_rules.special_dates_confirm_nothing(old_row, new_row)
    }),
  )
  proved require special_dates_confirm_nothing

  special_dates_stay_while_off = tx.keeps_rule(
    "a pantry that's taken off keeps its special dates as they are",
    after.pantries.all_changes(before.pantries, (_, old_row, new_row) => {
      pantry_rules.keeps_special_dates_while_off(old_row, new_row)
    }),
  )
  proved require special_dates_stay_while_off
}

// ## What a change leaves behind

pub fn check_revisions(before: State, after: State, edit tx: Tx) {
  change_gets_a_revision = tx.keeps_rule(
    "a detail that's changed gets a new revision",
    after.pantries.all_changes(before.pantries, (_, old_row, new_row) => {
      pantry_rules.is_revised(old_row, new_row)
    }),
  )
  proved require change_gets_a_revision

  change_is_logged = tx.keeps_rule(
    "every change to a detail goes in the history",
    after.pantries.all_changes(before.pantries, (id, old_row, new_row) => {
      pantry_rules.changed_details(old_row, new_row) == 0
        or after.history.count_under(id) > before.history.count_under(id)
    }),
  )
  proved require change_is_logged

  // A restore winds back a revision's number, but an entry's id is never given out again.
  revision_names_its_entry = tx.keeps_rule(
    "a new revision has the id of its entry in the history",
    after.pantries.all_changes(before.pantries, (id, old_row, new_row) => {
      (some(earlier), some(later)) = (old_row, new_row) else return true
      Detail.all.all(detail => {
        revision = pantry_rules.revision_of(later, detail)
        revision == pantry_rules.revision_of(earlier, detail)
          or (after.history.has((id, revision.change_id))
            and not before.history.has((id, revision.change_id)))
      })
    }),
  )
  proved require revision_names_its_entry
}

// ## What the history says

pub fn check_history(before: State, after: State, edit tx: Tx) {
  never_rewritten = tx.keeps_rule(
    "the history is never rewritten",
    after.history.all_old_rows(before.history, _ => false),
  )
  proved require never_rewritten

  says_who_and_when = tx.keeps_rule(
    "a history entry says who made it, and when",
    all_new_entries(before, after, (_, entry) => {
      tx.user_id != "" and entry.user_id == tx.user_id and entry.at == tx.now
    }),
  )
  proved require says_who_and_when

  has_authors_name = tx.keeps_rule(
    "a history entry has the name that its author had when they made it",
    all_new_entries(before, after, (_, entry) => {
      entry.name is some(name) and before.names.get(tx.user_id) == name
    }),
  )
  proved require has_authors_name

  says_what_happened = tx.keeps_rule(
    "a history entry says what happened to its pantry",
    all_new_entries(before, after, (id, entry) => {
      pantry_rules.has_happened(
        entry.event,
        before.pantries.get(id),
        after.pantries.get(id),
        tx.now,
      )
    }),
  )
  proved require says_what_happened

  says_which_special_date = tx.keeps_rule(
    "a history entry says which special date was added or removed",
    all_new_entries(before, after, (id, entry) => {
      before.pantries.get(id) is some(earlier)
        and after.pantries.get(id) is some(later)
        and pantry_rules.tells_special_dates(
          entry.event, earlier.special_dates, later.special_dates, tx.now,
        )
    }),
  )
  proved require says_which_special_date
}

// Whether each entry that the change wrote can be read by the team, and passes `is_right`, which is
// also given its pantry's id. This is false if an entry was removed.
fn all_new_entries(before: State, after: State, is_right: fn(Text, Entry) -> Bool) -> Bool {
  reader = private_rows.read_as(team)
  after.history.all_changes(before.history, ((pantry_id, _), _, new_row) => {
    new_row is some(stored) and stored.read(reader) is some(entry) and is_right(pantry_id, entry)
  })
}

// ## Visitors' reports

pub fn check_reports(before: State, after: State, edit tx: Tx) {
  lasts_until_checked = tx.keeps_rule(
    "a report lasts until a volunteer checks that detail",
    after.reports.all_changes(before.reports, (id, old_row, new_row) => {
      Detail.all.all(detail => {
        old_row?.has(detail) != true
          or new_row?.has(detail) == true
          or (tx.user_id != ""
            and after.history.count_under(id) > before.history.count_under(id)
            and pantry_rules.is_checked(
              before.pantries.get(id),
              after.pantries.get(id),
              detail,
              tx.now,
            ))
      })
    }),
  )
  proved require lasts_until_checked

  // Anyone can send a report, so this is what stops a stranger from filling the table.
  is_new_and_about_a_shown_pantry = tx.keeps_rule(
    "a new report is about a pantry that visitors can see, and isn't a repeat",
    after.reports.all_changes(before.reports, (id, old_row, new_row) => {
      Detail.all.all(detail => {
        report_count(new_row, detail) <= report_count(old_row, detail)
          or (report_count(new_row, detail) == 1
            and after.pantries.get(id) is some(pantry)
            and pantry.is_trustworthy(after.periods, tx.now))
      })
    }),
  )
  proved require is_new_and_about_a_shown_pantry
}
