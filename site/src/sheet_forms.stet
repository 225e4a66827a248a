// The forms on a call sheet. Each takes its id from here, which is how its unsaved typing is found.
import form_state
import ../../share/details { Detail }

pub table SheetForm | id: Literal {
  note              | "note-form"
  special_date      | "special-date-form"
  hours             | "correction-hours"
  address           | "correction-address"
  phone             | "correction-phone"
}

pub table SheetForm.correcting(detail: Detail) -> SheetForm {
  :hours   => :hours
  :address => :address
  :phone   => :phone
}

// This is false for a form that isn't open.
pub fn SheetForm.has_unsaved_typing(self) -> Bool { form_state.is_dirty(@id) }
