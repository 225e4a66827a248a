// What has happened on the calls to a pantry.
import ../share/details { Detail, Value }
import ../share/special_dates { SpecialDate }

pub type CallNote = Text
  where not it.is_blank() and it.char_count() <= 500, "Write a note of up to 500 characters."

pub type Event =
  | confirmed(Detail)
  | corrected(was: Value, now: Value)
  | doubted(Detail)
  | no_answer
  | noted(CallNote)
  | added(SpecialDate)
  | removed(SpecialDate)

// `name` is the one that its author had then. It's none if it was saved before names were kept.
pub data Entry { at: Moment, user_id: Text, name: Text? = none, event: Event }

// Entries are private rows, and all of them have this owner.
pub const team = "team"

// Whether it confirmed, corrected or doubted that detail.
pub fn Event.is_check_of(self, detail: Detail) -> Bool {
  match self {
    :confirmed(subject) | :doubted(subject) => subject == detail
    :corrected(_, value) => value.detail() == detail
    :no_answer | :noted(_) | :added(_) | :removed(_) => false
  }
}

// Whether it shows that a call was answered, or that it wasn't. The rest can be done without one.
pub fn Event.is_outcome(self) -> Bool {
  match self {
    :confirmed(_) | :corrected(_, _) | :no_answer => true
    :doubted(_) | :noted(_) | :added(_) | :removed(_) => false
  }
}
