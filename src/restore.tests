// The server is started on an earlier copy of its data, under a call sheet that was left open.
import calls { Seen }
import test_tabs { BrowserTab, css }
import server/scenarios { Reply, TestClient, wait }
import ../share/details { Detail }
import ../share/sample_dates { closing }
import ./call_sheet { SeenDetail }
import ./main { play }
import ./samples { sample_correction }
import ./screens { sign_in_by_form }
import ./steps {
  Files, add_special, copy_the_data, correct_detail, doubt_detail, joined, look, restore, signed_in,
}
import ./town { OnePantry, only_grace }

with scenarios, test_tabs

fn expect_notice_and_refusal(tab: BrowserTab, address: Str) {
  wait(20s)
  expect tab.texts(css(".detail-address .value")) == [address]
  expect tab.is_visible("This has changed since you opened the pantry. Go by what it says now.")
  tab.click("Confirm the address")
  expect tab.screen().contains("Someone else has changed the address")
}

test "a restore is a change, and a later correction doesn't hide it" {
  is_signed_out = each(false, true)
  play(() => {
    (OnePantry { ann, grace, .. }, bo) = (only_grace(), joined("bo"))
    copied = copy_the_data()
    correct_detail(bo, grace, :address("1 Oak St"))
    tab = (if is_signed_out { signed_in("ann") } else { ann }).open_tab("/pantries/{grace}")
    restore(copied)
    if is_signed_out {
      wait(20s)
      sign_in_by_form(tab, "ann", "a-password")
    }

    expect_notice_and_refusal(tab, "12 Mill St")
    correct_detail(bo, grace, :address("9 Elm St"))
    expect_notice_and_refusal(tab, "9 Elm St")
    expect bo.send(Server.call_sheet.get(grace)).history.map(it => it.name)
      == ["bo", "ann", "ann", "ann"]

    tab.click("I've seen the change to the address")
    tab.click("Confirm the address")
    expect bo.send(Server.call_sheet.get(grace)).details[1].checked_by == "ann"
  })
}

test "a restart on the same data is no change" {
  play(() => {
    (OnePantry { ann, grace, .. }, bo) = (only_grace(), joined("bo"))
    correct_detail(bo, grace, :address("1 Oak St"))
    tab = ann.open_tab("/pantries/{grace}")
    restore(copy_the_data())
    wait(20s)
    expect tab.count(css(".changed")) == 0
    tab.click("Confirm the address")
    expect bo.send(Server.call_sheet.get(grace)).details[1].checked_by == "ann"
  })
}

// ## Any order of changes, copies and restores

type Step =
  | correct
  | doubt
  | add_a_closing
  | copy_it
  | restore_first
  | restore_latest
  | see_the_change
  | leave_and_go_back

type Steps = List<Step> where it.size <= 6

fn expect_refusals(volunteer: TestClient, seen: Seen<SeenDetail>) {
  var replies = List<Reply>()
  replies.push(volunteer.post_call(Server.call_sheet.confirm(seen)))
  replies.push(volunteer.post_call(Server.call_sheet.doubt(seen)))
  replies.push(
    volunteer.post_call(Server.call_sheet.correct(seen, sample_correction(seen.value.detail)))
  )
  if seen.value.detail is :hours {
    special = closing("04-01", "04-01")
    replies.push(volunteer.post_call(Server.call_sheet.add_special_date(seen, special)))
    replies.push(volunteer.post_call(Server.call_sheet.remove_special_date(seen, special)))
  }

  expect replies.all(it => it.contains("Someone else has changed"))
}

// The detail's *version* is the number of the step that last changed it, which a restore brings
// back.
fn press_after(detail: Detail, steps: [Step]) {
  play(() => {
    (OnePantry { ann, grace, .. }, bo) = (only_grace(), joined("bo"))
    (tab, button) = (ann.open_tab("/pantries/{grace}"), "I've seen the change to the {detail.noun}")
    var version = -1, has_changed = false
    var copies: List<(Int, Files)> = [(version, copy_the_data())]
    var screens: List<(Int, Seen<SeenDetail>)> = [(version, look(ann, grace, detail))]
    for number, step in steps {
      was = version
      match step {
        :correct => {
          correct_detail(bo, grace, sample_correction(detail, number))
          version = number
        }
        :doubt => {
          doubt_detail(bo, grace, detail)
          version = number
        }
        :add_a_closing => {
          add_special(bo, grace, closing("04-01", "04-1{number}"))
          if detail is :hours { version = number }
        }
        :copy_it => copies.push((version, copy_the_data()))
        :restore_first | :restore_latest => {
          (copied_version, files) = copies[if step is :restore_first { 0 } else { copies.size - 1 }]
          restore(files)
          version = copied_version
        }
        :see_the_change => if has_changed {
          tab.click(button)
          has_changed = false
        }
        :leave_and_go_back => {
          tab.click("Back to the call list")
          tab.back()
        }
      }

      wait(20s)
      has_changed = has_changed or version != was
      expect tab.is_visible(button) == has_changed
      screens.push((version, look(ann, grace, detail)))
    }

    history = bo.send(Server.call_sheet.get(grace)).history
    for (seen_version, seen) in screens {
      if seen_version != version { expect_refusals(ann, seen) }
    }

    if has_changed {
      tab.click("Confirm the {detail.noun}")
      expect tab.screen().contains("Someone else has changed the {detail.noun}")
      tab.click(button)
      wait(1s)
    }

    expect bo.send(Server.call_sheet.get(grace)).history == history
    tab.click("Confirm the {detail.noun}")
    expect bo.send(Server.call_sheet.get(grace)).history.size == history.size + 1
  })
}

test "no kind of change can pass for one that a restore has undone" {
  set_time_limit(5m)
  (detail, change) = (each(Detail.all), each<Step>(:correct, :doubt, :add_a_closing))
  press_after(detail, [change, :see_the_change, :restore_first, change])
}

test "a change still has to be seen if a restore has undone it, even after going Back" {
  press_after(:address, [:correct, :restore_first, :leave_and_go_back])
}

test "a press is refused just when its detail has changed, whatever is restored" (
  detail: Detail,
  steps: Steps,
) {
  set_time_limit(5m)
  press_after(detail, steps)
}
