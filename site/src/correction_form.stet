// The form for typing in what a pantry says that a detail should be.
import calls { Seen }
import ../../share/details { Address, Phone, Value }
import ../../share/hours { Hours }
import ../../src/call_sheet { SeenDetail }
import ./hours_fields { HoursFields }
import ./layout { Field }
import ./sheet_forms { SheetForm }

// Whether a detail's form is open, and what it starts from. `saved` is what the detail says now.
pub helper correction_of(saved: Value) {
  pub var is_open = false
  pub var started_from = saved
  pub var was_typing_cleared = false

  // A text field follows the saved value until it's typed in. The hours' rows can't, so they stay
  // as they were until `catch_up`.
  pub live start = if saved is :hours(_) { @started_from } else { saved }

  pub fn open() {
    @is_open = true
    @started_from = saved
    @was_typing_cleared = false
  }

  pub fn close() { @is_open = false }

  // The hours are saved whole, so a form that kept its old rows would undo someone else's change
  // in those that the volunteer hasn't touched. It starts again instead.
  pub fn catch_up() {
    is_behind = @start != saved
    @was_typing_cleared = is_behind and SheetForm.correcting(saved.detail()).has_unsaved_typing()
    if is_behind { @started_from = saved }
  }
}

// `on.save` is given the detail's new revision.
pub view CorrectionForm(seen: Seen<SeenDetail>, start: Value, on.save: SeenDetail, on.cancel) {
  fn save(basis: Seen<SeenDetail>, value: Value) {
    await on.save(await Server.call_sheet.correct(basis, value))
  }

  fn save_hours(basis: Seen<SeenDetail>, hours: Hours) { await save(basis, :hours(hours)) }
  fn save_address(basis: Seen<SeenDetail>, address: Address) {
    await save(basis, :address(address))
  }

  fn save_phone(basis: Seen<SeenDetail>, phone: Phone) { await save(basis, :phone(phone)) }

  <form
    id={SheetForm.correcting(start.detail()).id}
    autocomplete="off"
    on.submit={match start {
      :hours(_) => await save_hours(seen, form)
      :address(_) => await save_address(seen, form)
      :phone(_) => await save_phone(seen, form)
    }}
  >
    match start {
      :hours(hours) => <HoursFields start={hours}/>
      :address(text) => <Field label="New address" name="address" value={text} autofocus/>
      :phone(text) => <Field
        label="New phone number"
        name="phone"
        type="tel"
        value={text}
        autofocus
      />
    }
    <div class="row">
      <button class="primary">"Save and confirm"</button>
      <button type="button" on.click={on.cancel()}>"Cancel"</button>
    </div>
  </form>
}
