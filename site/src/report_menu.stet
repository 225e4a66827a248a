// How a visitor tells the volunteers that a listing is wrong.
import widgets/menus
import widgets/toasts
import ../../share/details { Detail }
import ../../src/reports

table complaint_about(detail: Detail) -> Str {
  :hours   => "It wasn't open at these hours"
  :address => "It isn't at this address"
  :phone   => "The phone number doesn't work"
}

pub view ReportMenu(pantry_id: Str, name: Str, has_phone: Bool) {
  action report(detail: Detail) {
    queue if running

    await Server.reports.add(pantry_id, detail)
    toasts.show("Thank you. A volunteer will check the {detail.noun}.", kind: :success)
  }

  <menus.Menu class="ghost small" aria-label="Something wrong with {name}?">
    view label() { "Something wrong?" }
    for detail in Detail.all if has_phone or detail is not :phone {
      <menus.MenuItem on.click={report(detail)}>{complaint_about(detail)}</menus.MenuItem>
    }
  </menus.Menu>
}
