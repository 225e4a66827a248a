// A volunteer has the hours' form open while someone else changes the hours.
import test_tabs { BrowserTab, css }
import server/scenarios { wait }
import ../share/hours { Hours }
import ../share/sample_dates { at, closing, opening }
import ./call_sheet
import ./main { play }
import ./screens { special_dates_on }
import ./steps { add_special, copy_the_data, correct_detail, doubt_detail, joined, restore }
import ./town { OnePantry, only_grace }

with scenarios, test_tabs

const cleared = "The hours changed, so your typing was cleared. This form now has the new hours."

fn see_the_change(tab: BrowserTab) {
  wait(5s)
  tab.click("I've seen the change to the hours")
  wait(1s)
}

fn form_rows(tab: BrowserTab) -> List<Text> {
  List.filled_by(tab.count(css(".opening")), index => {
    ["Day", "Opens", "Closes"].map(label => tab.value("{label} {index + 1}")).join(" ")
  })
}

test "a form starts again from someone else's correction, and says that its typing was cleared" {
  play(() => {
    (OnePantry { ann, grace, .. }, bo) = (only_grace(), joined("bo"))
    tab = ann.open_tab("/pantries/{grace}")
    tab.click("Change the hours")
    correct_detail(bo, grace, :hours([
      opening(:monday, "14:00", "16:00"),
      opening(:thursday, "09:00", "12:00"),
    ]))
    tab.type("Closes 2", "13:00")
    see_the_change(tab)
    expect form_rows(tab) == ["monday 14:00 16:00", "thursday 09:00 12:00"]
    expect tab.is_visible(cleared)

    tab.type("Closes 2", "13:00")
    tab.click("Save and confirm")
    expect tab.texts(css(".value li"))
      == ["Mondays 2:00 PM – 4:00 PM", "Thursdays 9:00 AM – 1:00 PM"]
    expect not tab.is_visible(cleared)
  })
}

test "a form that has no typing takes the new rows, and says nothing of typing" {
  play(() => {
    (OnePantry { ann, grace, .. }, bo) = (only_grace(), joined("bo"))
    tab = ann.open_tab("/pantries/{grace}")
    tab.click("Change the hours")
    correct_detail(bo, grace, :hours([opening(:friday, "09:00", "12:00")]))
    see_the_change(tab)
    expect form_rows(tab) == ["friday 09:00 12:00"] and not tab.is_visible(cleared)
    tab.click("Save and confirm")
    expect tab.texts(css(".value li")) == ["Fridays 9:00 AM – 12:00 PM"]
  })
}

test "a form keeps its typing after someone else's special date" {
  play(() => {
    (OnePantry { ann, grace, .. }, bo) = (only_grace(), joined("bo"))
    tab = ann.open_tab("/pantries/{grace}")
    tab.click("Change the hours")
    tab.type("Closes 2", "13:00")
    add_special(bo, grace, closing("03-08", "03-08"))
    see_the_change(tab)
    expect tab.value("Closes 2") == "13:00" and not tab.is_visible(cleared)
    tab.click("Save and confirm")
    expect tab.texts(css(".value li"))
      == ["Mondays 9:00 AM – 12:00 PM", "Thursdays 9:00 AM – 1:00 PM"]
    expect special_dates_on(tab) == ["Closed Mar 8"]
  })
}

test "a form doesn't bring back hours that a restore has undone" {
  play(() => {
    (OnePantry { ann, grace, .. }, bo) = (only_grace(), joined("bo"))
    (copied, tab) = (copy_the_data(), ann.open_tab("/pantries/{grace}"))
    correct_detail(bo, grace, :hours([opening(:friday, "09:00", "12:00")]))
    wait(20s)
    tab.click("Change the hours")
    restore(copied)
    wait(20s)
    tab.click("Save and confirm")
    expect tab.screen().contains("Someone else has changed the hours")
    see_the_change(tab)
    expect form_rows(tab) == ["monday 09:00 12:00", "thursday 09:00 12:00"]
  })
}

// ## Any order of changes, typing and presses

type Usual = original | later_monday | only_friday
type Typing = closing_time | added_row | removed_row

type Step =
  | bo_corrects(Usual)
  | bo_doubts
  | bo_adds_a_closing
  | ann_types(Typing)
  | ann_saves_too_soon
  | ann_sees_the_change
  | ann_opens_the_form_again
  | ann_reloads
  | ann_leaves_and_goes_back

type Steps = List<Step> where it.size <= 6

table hours_for(usual: Usual) -> Hours {
  :original     => [opening(:monday, "09:00", "12:00"), opening(:thursday, "09:00", "12:00")]
  :later_monday => [opening(:monday, "14:00", "16:00"), opening(:thursday, "09:00", "12:00")]
  :only_friday  => [opening(:friday, "09:00", "12:00")]
}

// Whatever Ann enters closes at 8:00 PM, which none of Bo's openings do.
fn enter(tab: BrowserTab, typing: Typing) {
  last = tab.count(css(".opening"))
  match typing {
    :closing_time => tab.type("Closes {last}", "20:00")
    :added_row => {
      tab.click("Add another time")
      tab.type("Opens {last + 1}", "19:00")
      tab.type("Closes {last + 1}", "20:00")
    }
    :removed_row => if last > 1 { tab.click("Remove opening {last}") }
  }
}

fn save_after(steps: [Step]) {
  play(() => {
    (OnePantry { ann, grace, .. }, bo) = (only_grace(), joined("bo"))
    tab = ann.open_tab("/pantries/{grace}")
    tab.click("Change the hours")
    var usual = Usual.original, started_from = Usual.original, untouched = form_rows(tab)
    for number, step in steps + [:ann_sees_the_change] {
      match step {
        :bo_corrects(corrected) => {
          correct_detail(bo, grace, :hours(hours_for(corrected)))
          usual = corrected
        }
        :bo_doubts => doubt_detail(bo, grace, :hours)
        :bo_adds_a_closing => add_special(bo, grace, closing("04-01", "04-1{number}"))
        :ann_types(typing) => enter(tab, typing)
        :ann_saves_too_soon => if tab.is_visible("I've seen the change to the hours") {
          tab.click("Save and confirm")
          expect tab.screen().contains("Someone else has changed the hours")
        }
        :ann_opens_the_form_again | :ann_reloads | :ann_leaves_and_goes_back => {
          match step {
            :ann_opens_the_form_again => tab.click("Cancel")
            :ann_reloads => tab.reload()
            else => {
              tab.click("Back to the call list")
              tab.back()
            }
          }

          wait(1s)
          tab.click("Change the hours")
          (started_from, untouched) = (usual, form_rows(tab))
        }
        :ann_sees_the_change => if tab.is_visible("I've seen the change to the hours") {
          typed = form_rows(tab)
          see_the_change(tab)
          expect tab.is_visible(cleared) == (usual != started_from and typed != untouched)
          if usual == started_from {
            expect form_rows(tab) == typed
          } else {
            (started_from, untouched) = (usual, form_rows(tab))
            expect untouched.size == hours_for(usual).size
          }
        }
      }

      wait(5s)
    }

    tab.click("Save and confirm")
    sheet = bo.send(Server.call_sheet.get(grace))
    expect sheet.history[0].name == "ann"
      and sheet.details[0].value is :hours(saved)
      and saved.all(it => hours_for(usual).has(it) or it.closes == at("20:00"))
  })
}

test "each opening that's saved is one of the latest, or one that the volunteer entered" {
  set_time_limit(5m)
  (typing, change) = (
    Step.ann_types(each(Typing.all)),
    each<Step>(:bo_corrects(:later_monday), :bo_corrects(:only_friday), :bo_doubts),
  )

  save_after([typing, change])
}

test "that holds for a form that was opened between a change and its undoing" {
  save_after([:bo_corrects(:later_monday), :ann_opens_the_form_again, :bo_corrects(:original)])
}

test "that holds whatever the two of them do" (steps: Steps) {
  set_time_limit(5m)
  save_after(steps)
}
