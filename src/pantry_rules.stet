// The tests that `State.rules` makes of each pantry that a change has touched. They go by the saved
// fields alone, so that they share no mistake with the code in pantry.stet that they judge.
//
// `old_row` is none for a new pantry, and `new_row` for one that's removed. `now` is the time of
// the change.
import time { Date }
import ../share/details { Detail, Value }
import ../share/freshness { Standing }
import ../share/special_dates { SpecialDate }
import ./history { Event }
import ./pantry { Pantry, Revision, Tracked }

pub fn changed_details(old_row: Pantry?, new_row: Pantry?) -> Int {
  (some(before), some(after)) = (old_row, new_row) else return 0
  [
    before.hours != after.hours or before.special_dates != after.special_dates,
    before.address != after.address,
    before.phone != after.phone,
  ].count(is_changed => is_changed)
}

pub fn starts_unconfirmed(old_row: Pantry?, new_row: Pantry?) -> Bool {
  (none, some(listed)) = (old_row, new_row) else return true
  listed.hours.standing is :unconfirmed
    and listed.address.standing is :unconfirmed
    and listed.phone.standing is :unconfirmed
    and listed.special_dates.is_empty()
}

pub fn comes_back_unconfirmed(old_row: Pantry?, new_row: Pantry?) -> Bool {
  (some(before), some(after)) = (old_row, new_row) else return true
  not before.is_retired or after.is_retired or after.hours.standing is not :confirmed(_)
}

// Whether each confirmation was either made at `now`, or was already there for the same value.
pub fn is_dated(old_row: Pantry?, new_row: Pantry?, now: Moment) -> Bool {
  after = new_row else return true
  has_own_date(old_row?.hours, after.hours, now)
    and has_own_date(old_row?.address, after.address, now)
    and has_own_date(old_row?.phone, after.phone, now)
}

fn has_own_date<T: Equal>(earlier: Tracked<T>?, after: Tracked<T>, now: Moment) -> Bool {
  :confirmed(at) = after.standing else return true
  at == now
    or (earlier is some(before)
      and before.standing == after.standing
      and before.value == after.value)
}

// Whether each detail that has a new value, or has become doubtful, has a revision that no screen
// has shown yet. Special dates count as part of the hours.
pub fn is_revised(old_row: Pantry?, new_row: Pantry?) -> Bool {
  (some(before), some(after)) = (old_row, new_row) else return true
  has_own_revision(before.hours, after.hours)
    and (before.special_dates == after.special_dates
      or after.hours.revision_number > before.hours.revision_number)
    and has_own_revision(before.address, after.address)
    and has_own_revision(before.phone, after.phone)
}

fn has_own_revision<T: Equal>(before: Tracked<T>, after: Tracked<T>) -> Bool {
  is_changed = after.value != before.value
    or (after.standing is :doubtful and before.standing is not :doubtful)
  if is_changed {
    after.revision_number > before.revision_number
  } else {
    after.revision_number >= before.revision_number
  }
}

// Whether a change to the special dates, if there is one, leaves every detail as fresh as it was.
pub fn special_dates_confirm_nothing(old_row: Pantry?, new_row: Pantry?) -> Bool {
  (some(before), some(after)) = (old_row, new_row) else return true
  before.special_dates == after.special_dates
    or Detail.all.all(detail => standing_of(after, detail) == standing_of(before, detail))
}

pub fn keeps_special_dates_while_off(old_row: Pantry?, new_row: Pantry?) -> Bool {
  (some(before), some(after)) = (old_row, new_row) else return true
  before.special_dates == after.special_dates or not (before.is_retired or after.is_retired)
}

// Whether a change that's made at `now` confirms, corrects or doubts this detail.
pub fn is_checked(old_row: Pantry?, new_row: Pantry?, detail: Detail, now: Moment) -> Bool {
  (some(before), some(after)) = (old_row, new_row) else return false
  before.special_dates == after.special_dates and match standing_of(after, detail) {
    :confirmed(at) => at == now
    :doubtful => revision_of(after, detail).number > revision_of(before, detail).number
    :unconfirmed => false
  }
}

// Whether `event` is the whole truth about what a change that's made at `now` does to a pantry's
// details. So a note can't pass for the entry that a confirmation needs.
pub fn has_happened(event: Event, old_row: Pantry?, new_row: Pantry?, now: Moment) -> Bool {
  (some(before), some(after)) = (old_row, new_row) else return false
  Detail.all.all(detail => {
    (old_value, new_value) = (value_of(before, detail), value_of(after, detail))
    standing = standing_of(after, detail)
    match event {
      :confirmed(subject) if subject == detail =>
        new_value == old_value and standing == :confirmed(now)
      :doubted(subject) if subject == detail => new_value == old_value and standing is :doubtful
      :corrected(from, to) if to.detail() == detail =>
        from == old_value and to == new_value and from != to and standing == :confirmed(now)
      else => new_value == old_value and standing == standing_of(before, detail)
    }
  })
}

// Whether `event` is the whole truth about what it does to the special dates. Adding one may also
// drop those that are over in every time zone, which isn't a change.
pub fn tells_special_dates(
  event: Event,
  before: [SpecialDate],
  after: [SpecialDate],
  now: Moment,
) -> Bool {
  match event {
    :added(special) => not before.has(special)
      and after == before.filter(it => last_day_of(it) >= time.date(now - 24h)) + [special]
    :removed(special) => before.has(special) and after == before.filter(it => it != special)
    else => after == before
  }
}

pub fn last_day_of(special: SpecialDate) -> Date {
  match special {
    :closing(closing) => closing.last
    :one_off(session) => session.date
  }
}

pub fn value_of(pantry: Pantry, detail: Detail) -> Value {
  match detail {
    :hours => :hours(pantry.hours.value)
    :address => :address(pantry.address.value)
    :phone => :phone(pantry.phone.value)
  }
}

pub fn standing_of(pantry: Pantry, detail: Detail) -> Standing {
  match detail {
    :hours => pantry.hours.standing
    :address => pantry.address.standing
    :phone => pantry.phone.standing
  }
}

pub fn revision_of(pantry: Pantry, detail: Detail) -> Revision {
  match detail {
    :hours => Revision { number: pantry.hours.revision_number, change_id: pantry.hours.change_id }
    :address => Revision {
      number: pantry.address.revision_number,
      change_id: pantry.address.change_id,
    }
    :phone => Revision { number: pantry.phone.revision_number, change_id: pantry.phone.change_id }
  }
}

// One that ends before it starts can't be built, or read from a request.
pub spec fn may_add(special: SpecialDate, saved: [SpecialDate], today: Date) -> Bool {
  opaque

  today <= last_day_of(special)
    and time.days_between(today, last_day_of(special)) <= 180
    and saved.count(it => today <= last_day_of(it)) < 20
    and every other in saved {
      match (other, special) {
        (:closing(a), :closing(b)) => (a.first, a.last) != (b.first, b.last)
        (:one_off(a), :one_off(b)) => (a.date, a.opens, a.closes) != (b.date, b.opens, b.closes)
        else => true
      }
    }
}
