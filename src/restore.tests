// The server is started on an earlier copy of its data, under a call sheet that was left open.
import test_tabs { BrowserTab, css }
import server/scenarios { TestClient, kill, main_host, start, wait }
import ../share/details { Address }
import ./account { joined, sign_in_by_form, signed_in }
import ./call_sheet { look }
import ./main { play }
import ./town { OnePantry, only_grace }

with scenarios, test_tabs

type Files = Map<Text, List<u8>>

fn copy_the_data() -> Files {
  kill()
  files = main_host().edit_disk(disk => copy disk.files)
  start([])
  files
}

fn restore(files: Files) {
  kill()
  main_host().edit_disk(disk => { disk.files = copy files })
  start([])
}

fn correct_address(volunteer: TestClient, id: Str, address: Address) {
  _ = volunteer.send(Server.call_sheet.correct(look(volunteer, id, :address), :address(address)))
}

fn expect_notice_and_refusal(tab: BrowserTab, address: Str) {
  wait(20s)
  expect tab.texts(css(".detail-address .value")) == [address]
  expect tab.is_visible("This has changed since you opened the pantry. Go by what it says now.")
  tab.click("Confirm the address")
  expect tab.screen().contains("Someone else has changed the address")
}

test "a restore is a change, and a later correction doesn't hide it" {
  is_signed_out = each(false, true)
  play(() => {
    (OnePantry { ann, grace, .. }, bo) = (only_grace(), joined("bo"))
    copied = copy_the_data()
    correct_address(bo, grace, "1 Oak St")
    tab = (if is_signed_out { signed_in("ann") } else { ann }).open_tab("/pantries/{grace}")
    restore(copied)
    if is_signed_out {
      wait(20s)
      sign_in_by_form(tab, "ann", "a-password")
    }

    expect_notice_and_refusal(tab, "12 Mill St")
    correct_address(bo, grace, "9 Elm St")
    expect_notice_and_refusal(tab, "9 Elm St")
    expect bo.send(Server.call_sheet.get(grace)).history.map(it => it.name)
      == ["bo", "ann", "ann", "ann"]

    tab.click("I've seen the change to the address")
    tab.click("Confirm the address")
    expect bo.send(Server.call_sheet.get(grace)).details[1].checked_by == "ann"
  })
}

test "a restart on the same data is no change" {
  play(() => {
    (OnePantry { ann, grace, .. }, bo) = (only_grace(), joined("bo"))
    correct_address(bo, grace, "1 Oak St")
    tab = ann.open_tab("/pantries/{grace}")
    restore(copy_the_data())
    wait(20s)
    expect tab.count(css(".changed")) == 0
    tab.click("Confirm the address")
    expect bo.send(Server.call_sheet.get(grace)).details[1].checked_by == "ann"
  })
}
