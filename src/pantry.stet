// A pantry as it's saved, and what a volunteer's call can do to it.
import calls
import time { Date }
import server/store
import ../share/details { Address, Detail, Phone, Value }
import ../share/freshness { Standing, Trust, TrustPeriods }
import ../share/hours { Hours }
import ./pantry_rules { has_happened, may_add, tells_special_dates }
import ../share/special_dates {
  SpecialDate, has_closings_all_week, is_too_far_off, max_days_ahead, max_special_dates,
}

pub type PantryName = Text
  where not it.is_blank() and it.char_count() <= 100, "Enter a name of up to 100 characters."

pub type VisitorNote = Text where it.char_count() <= 300, "Keep this to 300 characters."

// The part of a listing that a coordinator writes, and that has no deadline.
pub data Profile { name: PantryName, neighborhood_id: Text, visitor_note: VisitorNote }

// A detail gets a new one whenever it's corrected or marked as doubtful, and the hours also when a
// special date is added or removed. Comparing values wouldn't do, since that misses one that has
// been changed and then changed back. Nor would the number alone, since a restore winds that back.
//
// A change's id is that of its entry in the history, which is never given out again. It's "" for a
// detail that has never been changed, or was last changed by a release that kept no ids.
pub data Revision { number: Int, change_id: Text }

// The revision is saved as two fields, since older rows have only its number. A `Revision` in their
// place would take a migration of every pantry. Code reads the two together, with `revision()`.
pub data Tracked<T> {
  value: T,
  standing: Standing = :unconfirmed,
  revision_number: Int = 1,
  change_id: Text = "",
}

pub Tracked<T: store.Row> is store.Row { revision_number as "revision" }

pub fn Tracked.revision<T>(self) -> Revision {
  Revision { number: @revision_number, change_id: @change_id }
}

pub data Pantry {
  profile: Profile,
  hours: Tracked<Hours>,
  address: Tracked<Address>,
  phone: Tracked<Phone>,
  is_retired: Bool = false,
  special_dates: List<SpecialDate> = [],  // in the order that they were added. Some may be over.
}

// Returns any of the three details in the same form.
pub fn Pantry.detail(self, detail: Detail) -> Tracked<Value> {
  match detail {
    :hours => @hours.with_value(Value.hours(@hours.value))
    :address => @address.with_value(Value.address(@address.value))
    :phone => @phone.with_value(Value.phone(@phone.value))
  }
}

fn Tracked.with_value<T>(self, take value: Value) -> Tracked<Value> {
  Tracked { value, standing: @standing, revision_number: @revision_number, change_id: @change_id }
}

pub fn Pantry.trust(self, detail: Detail, periods: TrustPeriods, now: Moment) -> Trust {
  match detail {
    :hours => @hours.standing.trust(periods.hours, now)
    :address => @address.standing.trust(periods.address, now)
    :phone => @phone.standing.trust(periods.phone, now)
  }
}

// The phone number doesn't count, since a wrong one sends nobody across town.
pub fn Pantry.is_trustworthy(self, periods: TrustPeriods, now: Moment) -> Bool {
  // The call list's claims use this too, so only this one would notice a mistake in it.
  claim result
    == (not @is_retired
      and @hours.standing is :confirmed(hours_at)
      and hours_at - 1h <= now < hours_at + 24h * periods.hours
      and @address.standing is :confirmed(address_at)
      and address_at - 1h <= now < address_at + 24h * periods.address)

  not @is_retired
    and @trust(:hours, periods, now).freshness.is_trustworthy()
    and @trust(:address, periods, now).freshness.is_trustworthy()
}

// Returns the first of the deadlines that hide it, or none if one of those details has no deadline.
pub fn Pantry.shown_until(self, periods: TrustPeriods, now: Moment) -> Moment? {
  claim result == match (@hours.standing, @address.standing) {
    (:confirmed(hours_at), :confirmed(address_at)) if max(hours_at, address_at) <= now + 1h =>
      some(min(hours_at + 24h * periods.hours, address_at + 24h * periods.address))
    else => none
  }

  min(try @trust(:hours, periods, now).deadline, try @trust(:address, periods, now).deadline)
}

// `today` is none until there's a time zone, and so no pantry is on a break until then.
pub fn Pantry.is_on_break(self, today: Date?) -> Bool {
  // The call list's claims use this too, so only this one would notice a mistake in it.
  claim result == (today is some(date) and has_closings_all_week(@special_dates, date))

  today is some(date) and special_dates.is_on_break(@special_dates, date)
}

pub type Visibility = shown | hidden | retired

pub fn Pantry.visibility(self, periods: TrustPeriods, now: Moment) -> Visibility {
  if @is_retired { :retired } else if @is_trustworthy(periods, now) { :shown } else { :hidden }
}

// ## What a call finds

pub type Finding = confirmed(Detail) | corrected(Value) | doubted(Detail)

pub fn Finding.detail(self) -> Detail {
  match self {
    :confirmed(detail) | :doubted(detail) => detail
    :corrected(value) => value.detail()
  }
}

// `seen_revision` is the one that the detail had on the volunteer's screen, and `change_id` goes
// into its new one, if the finding is a change.
pub fn Pantry.record(
  edit self,
  finding: Finding,
  seen_revision: Revision,
  change_id: Str,
  now: Moment,
) {
  spec was = (old self).detail(finding.detail())
  claim succeeds == (not (old self).is_retired and seen_revision == was.revision())
  claim if fails { self == old self }
  claim every other: Detail {
    other == finding.detail() or @detail(other) == (old self).detail(other)
  }

  claim if succeeds {
    saved = @detail(finding.detail())
    match finding {
      :confirmed(_) => saved.value == was.value and saved.standing == :confirmed(now)
      :corrected(value) => saved.value == value and saved.standing == :confirmed(now)
      :doubted(_) => saved.value == was.value and saved.standing == :doubtful
    }
  }

  @check_may_change(finding.detail(), seen_revision)
  match finding {
    :confirmed(:hours) => @hours.confirm(now)
    :confirmed(:address) => @address.confirm(now)
    :confirmed(:phone) => @phone.confirm(now)
    :corrected(:hours(value)) => @hours.correct(value, change_id, now)
    :corrected(:address(value)) => @address.correct(value, change_id, now)
    :corrected(:phone(value)) => @phone.correct(value, change_id, now)
    :doubted(:hours) => @hours.doubt(change_id)
    :doubted(:address) => @address.doubt(change_id)
    :doubted(:phone) => @phone.doubt(change_id)
  }
}

fn Pantry.check_may_change(self, detail: Detail, seen_revision: Revision) {
  if @is_retired {
    fail calls.invalid("{@profile.name} has been taken off the directory.")
  }

  if seen_revision != @detail(detail).revision() { fail changed_since(detail) }
}

fn changed_since(detail: Detail) -> calls.CallError {
  calls.invalid(
    "Someone else has changed the {detail.noun} since you opened this pantry, so nothing was saved. Look at their change first."
  ).with_code("changed_elsewhere")
}

fn Tracked.confirm<T>(edit self, now: Moment) { @standing = :confirmed(now) }

fn Tracked.correct<T: Equal + Copy>(edit self, take value: T, change_id: Str, now: Moment) {
  if value != @value { @revise(change_id) }
  @value = value
  @confirm(now)
}

fn Tracked.doubt<T>(edit self, change_id: Str) {
  @standing = :doubtful
  @revise(change_id)
}

fn Tracked.revise<T>(edit self, change_id: Str) {
  @revision_number += 1
  @change_id = change_id
}

// ## Special dates
// `seen_revision` is the one that the hours had on the volunteer's screen.

pub fn Pantry.add_special_date(
  edit self,
  special: SpecialDate,
  seen_revision: Revision,
  change_id: Str,
  today: Date,
  now: Moment,
) {
  claim succeeds
    == (not (old self).is_retired
      and seen_revision == (old self).hours.revision()
      and may_add(special, old @special_dates, today))
  claim if succeeds {
    identical(self, Pantry {
      ..old self,
      hours: Tracked { ..old @hours, revision_number: @hours.revision_number, change_id },
      special_dates: @special_dates,
    }) and @hours.revision_number > old @hours.revision_number
  }

  claim if succeeds {
    has_happened(:added(special), old self, self, now)
      and tells_special_dates(:added(special), old @special_dates, @special_dates, now)
  }

  @check_may_change(:hours, seen_revision)
  check_may_add(special, @special_dates, today)

  // This keeps the list short. The pantries' time zone can be changed, so it only drops those that
  // are over in every zone.
  @special_dates = @special_dates.filter(it => not it.is_over(time.date(now - 24h))) + [special]
  @hours.revise(change_id)
}

pub fn Pantry.remove_special_date(
  edit self,
  special: SpecialDate,
  seen_revision: Revision,
  change_id: Str,
  today: Date,
) {
  @check_may_change(:hours, seen_revision)
  check_is_not_over(special, today)
  if not @special_dates.has(special) { fail calls.invalid("That special date isn't on the list.") }
  @special_dates.retain(it => it != special)
  @hours.revise(change_id)
}

fn check_may_add(special: SpecialDate, saved: [SpecialDate], today: Date) {
  claim succeeds == may_add(special, saved, today)

  check_is_not_over(special, today)
  if is_too_far_off(special.last_day(), today) {
    fail calls.invalid("A special date has to end within {max_days_ahead} days of today.")
  }

  if saved.any(it => it.repeats(special)) {
    fail calls.invalid("That special date is already on the list.")
  }

  if saved.count(it => not it.is_over(today)) >= max_special_dates {
    fail calls.invalid("A pantry can have {max_special_dates} special dates. Remove one first.")
  }
}

fn check_is_not_over(special: SpecialDate, today: Date) {
  if special.is_over(today) { fail calls.invalid("That special date is already over.") }
}
