// The server refuses a press that names an old revision, but the page chooses which one to name.
// This takes a volunteer to and from a call sheet in generated ways, while someone else corrects
// the address, and goes only by what was on their screen.
import test_tabs { BrowserTab, css }
import server/scenarios { kill, start, wait }
import ../share/details { Address }
import ./call_sheet
import ./main { play }
import ./steps { add_pantry, correct_detail, joined, signed_in }

with scenarios, test_tabs

type Step =
  | stay
  | lock_the_phone
  | lose_the_signal
  | restart_the_server
  | reload
  | return_by_link
  | return_by_back(has_signal: Bool)
  | return_by_forward(has_signal: Bool)
  | return_to_an_earlier_visit(has_signal: Bool)

// The Bool says whether the address is corrected during that step.
type Steps = List<(Step, Bool)> where it.size <= 3

fn address_on(tab: BrowserTab) -> Text { copy tab.texts(css(".detail-address .value"))[0] }

// With no signal, the page tries the server for a few seconds before it draws what it has.
fn go_back(tab: BrowserTab) {
  tab.back()
  wait(5s)
}

// Returns the address that came up, if this step brought the sheet to the screen anew.
fn take_step(tab: BrowserTab, step: Step, meanwhile: fn()) -> Text? {
  match step {
    :stay => meanwhile()
    :lock_the_phone => {
      tab.hide()
      meanwhile()
      wait(11m)
      tab.show()
    }
    :lose_the_signal => {
      tab.set_network(:offline)
      meanwhile()
    }
    :restart_the_server => {
      kill()
      start([])
      meanwhile()
    }
    :reload => {
      meanwhile()
      tab.reload()
      return address_on(tab)
    }
    :return_by_link => {
      tab.click("Back to the call list")
      meanwhile()
      wait(2s)
      tab.click("Grace")
      return address_on(tab)
    }
    :return_by_back(has_signal) => {
      tab.click("Back to the call list")
      meanwhile()
      if not has_signal { tab.set_network(:offline) }
      go_back(tab)
      return address_on(tab)
    }
    :return_by_forward(has_signal) => {
      _ = take_step(tab, :return_by_link, () => {})
      go_back(tab)
      meanwhile()
      if not has_signal { tab.set_network(:offline) }
      tab.forward()
      wait(5s)
      return address_on(tab)
    }
    :return_to_an_earlier_visit(has_signal) => {
      _ = take_step(tab, :return_by_link, meanwhile)
      if not has_signal { tab.set_network(:offline) }
      go_back(tab)
      go_back(tab)
      return address_on(tab)
    }
  }

  none
}

fn confirm_after(steps: [(Step, Bool)]) {
  play(() => {
    admin = signed_in("admin")
    id = add_pantry(admin, "Grace", "Riverside")
    tab = joined("ann").open_tab("/pantries/{id}")
    var read_out: Text = "12 Mill St", saved: Text = "12 Mill St"
    for number, (step, is_corrected) in steps {
      if is_corrected { saved = "{number} Elm St" }
      came_up = take_step(tab, step, () => {
        if is_corrected {
          address = Address.of(saved) else never
          correct_detail(admin, id, :address(address))
        }
      })

      if came_up is some(address) { read_out = address }
      tab.set_network(:ok)
      wait(20s)
    }

    is_warned = tab.is_visible("I've seen the change to the address")
    if read_out != saved { expect is_warned }
    if steps.all(((_, is_corrected)) => not is_corrected) { expect not is_warned }
    if steps.last()?.0 is some(:reload | :return_by_link) { expect not is_warned }

    if is_warned {
      tab.click("Confirm the address")
      expect admin.send(Server.call_sheet.get(id)).details[1].checked_by == "Admin"
      tab.click("I've seen the change to the address")
      wait(1s)
    }

    expect address_on(tab) == saved
    tab.click("Confirm the address")
    expect admin.send(Server.call_sheet.get(id)).details[1].checked_by == "ann"
  })
}

test "a volunteer only confirms the address that came up, whichever way they came to it" {
  set_time_limit(5m)
  step = each<Step>(
    :stay,
    :lock_the_phone,
    :lose_the_signal,
    :restart_the_server,
    :reload,
    :return_by_link,
    :return_by_back(true),
    :return_by_back(false),
    :return_by_forward(false),
    :return_to_an_earlier_visit(false),
  )

  confirm_after([(step, true)])
}

test "that holds for several steps in a row" (steps: Steps) {
  set_time_limit(5m)
  confirm_after(steps)
}
