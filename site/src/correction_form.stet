// The form for typing in what a pantry says that a detail should be.
import calls { Seen }
import ../../share/details { Address, Phone, Value }
import ../../share/hours { Hours }
import ../../src/call_sheet { SeenDetail }
import ./hours_fields { HoursFields }
import ./layout { Field }

// `on.save` is given the detail's new revision.
pub view CorrectionForm(seen: Seen<SeenDetail>, current: Value, on.save: SeenDetail, on.cancel) {
  fn save(basis: Seen<SeenDetail>, value: Value) {
    await on.save(await Server.call_sheet.correct(basis, value))
  }

  fn save_hours(basis: Seen<SeenDetail>, hours: Hours) { await save(basis, :hours(hours)) }
  fn save_address(basis: Seen<SeenDetail>, address: Address) {
    await save(basis, :address(address))
  }

  fn save_phone(basis: Seen<SeenDetail>, phone: Phone) { await save(basis, :phone(phone)) }

  <form
    id="correction-{current.detail().name}"
    autocomplete="off"
    on.submit={match current {
      :hours(_) => await save_hours(seen, form)
      :address(_) => await save_address(seen, form)
      :phone(_) => await save_phone(seen, form)
    }}
  >
    match current {
      :hours(hours) => <HoursFields start={hours}/>
      :address(text) => <Field label="New address" name="address" value={text} autofocus/>
      :phone(text) => <Field
        label="New phone number"
        name="phone"
        type="tel"
        value={text}
        autofocus
      />
    }
    <div class="row">
      <button class="primary">"Save and confirm"</button>
      <button type="button" on.click={on.cancel()}>"Cancel"</button>
    </div>
  </form>
}
