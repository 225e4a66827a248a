// A pantry's special dates on the call sheet, and the forms that add them.
import calls { Seen }
import icons { Icon }
import time { Date }
import widgets/toasts
import ../../share/hours { Session }
import ../../share/special_dates { Closing, SpecialDate }
import ../../src/call_sheet { SeenDetail }
import ./layout { Field }
import ./sheet_forms { SheetForm }
import ./wording

type Kind = closing | one_off

// `seen` is the hours, and `on.save` is given their new revision.
pub view SpecialDatesPanel(
  seen: Seen<SeenDetail>,
  listed: [SpecialDate],
  today: Date?,
  is_locked: Bool,
  on.save: SeenDetail,
) {
  var adding: Kind? = none

  fn add(basis: Seen<SeenDetail>, special: SpecialDate) {
    await on.save(await Server.call_sheet.add_special_date(basis, special))
    @adding = none
    toasts.show("Special date added", kind: :success)
  }

  fn add_closing(basis: Seen<SeenDetail>, closing: Closing) { await add(basis, :closing(closing)) }
  fn add_one_off(basis: Seen<SeenDetail>, session: Session) { await add(basis, :one_off(session)) }

  fn remove(basis: Seen<SeenDetail>, special: SpecialDate) {
    await on.save(await Server.call_sheet.remove_special_date(basis, special))
    toasts.show("Special date removed", kind: :success)
  }

  <div class="special-dates" role="group" aria-label="Special dates">
    <h3>"Special dates"</h3>
    if not listed.is_empty() {
      <ul>
        for special in listed key "{special}" {
          text = wording.special_date_text(special)
          <li>
            <span>
              {text}
              if special.is_cancelled_by(listed) {
                " " <span class="badge">"Cancelled by a closing"</span>
              }
            </span>
            if not is_locked {
              <button
                class="ghost small"
                aria-label="Remove {text}"
                on.click={await remove(seen, special)}
              >
                "Remove"
              </button>
            }
          </li>
        }
      </ul>
    }
    if today is none {
      <p class="muted">"These can be added once a coordinator has chosen a time zone."</p>
    } else if @adding is some(kind) {
      <form
        id={SheetForm.special_date.id}
        autocomplete="off"
        on.submit={match kind {
          :closing => await add_closing(seen, form)
          :one_off => await add_one_off(seen, form)
        }}
      >
        match kind {
          :closing => <ClosingFields/>
          :one_off => <OneOffFields/>
        }
        <div class="row">
          <button class="primary">"Add the special date"</button>
          <button type="button" aria-label="Cancel the special date" on.click={@adding = none}>
            "Cancel"
          </button>
        </div>
      </form>
    } else if not is_locked {
      <div class="row">
        <button class="small" on.click={@adding = :closing}>
          <Icon name={icons.plus}/>"Add a closing"
        </button>
        <button class="small" on.click={@adding = :one_off}>
          <Icon name={icons.plus}/>"Add one-off hours"
        </button>
      </div>
    } else if listed.is_empty() {
      <p class="muted">"There are none."</p>
    }
  </div>
}

view ClosingFields() {
  <div class="fields">
    <Field label="First date closed" name="first" type="date" required autofocus/>
    <Field label="Last date closed" name="last" type="date" required/>
  </div>
  <Field label="Reason, which visitors see (optional)" name="reason"/>
}

view OneOffFields() {
  <div class="fields">
    <Field label="Date" name="date" type="date" required autofocus/>
    <Field label="Opens" name="opens" type="time" required/>
    <Field label="Closes" name="closes" type="time" required/>
  </div>
  <p class="muted">
    "One-off hours replace the usual ones on that date. If it opens more than once that day, add each time."
  </p>
}
