import tasks
import test_tabs { css, open_blank_tab }
import server/scenarios { move_clock, wait }
import ../share/details { Detail }
import ../share/sample_dates { closing }
import ./call_list
import ./call_sheet
import ./callers
import ./main { play }
import ./pantries
import ./screens { sign_in_by_form }
import ./steps {
  add_special, confirm_details, correct_detail, doubt_detail, look, remove_special, set_policy,
  wait_until,
}
import ./town { Riverside, riverside }

with scenarios

// The time of day at which the pantry's wait ends, in UTC.
fn wait_of(town: Riverside, id: Str) -> Text? {
  call =
    town.bo.send(Server.call_list.get()).first_where(it => it.id == id) else panic("not listed")
  Text("{try call.waits_until}"[11..16])
}

test "a wait ends two hours after the latest 'No answer', and is for that pantry alone" {
  play(() => {
    town = riverside()
    town.get_no_answer(town.oak)
    expect wait_of(town, town.oak) == "12:00" and wait_of(town, town.grace) is none

    wait_until("03-22", "11:00")
    town.get_no_answer(town.oak)
    wait(2h - 1s)
    expect wait_of(town, town.oak) == "13:00"
    wait(1s)
    expect wait_of(town, town.oak) is none
  })
}

test "getting through ends the wait, even if that detail is then doubted" {
  (detail, is_corrected) = each((Detail.hours, false), (Detail.phone, false), (Detail.phone, true))
  play(() => {
    town = riverside()
    town.get_no_answer(town.oak)
    if is_corrected {
      correct_detail(town.bo, town.oak, :phone("555-0199"))
    } else {
      confirm_details(town.bo, town.oak, [detail])
    }

    expect wait_of(town, town.oak) is none
    doubt_detail(town.bo, town.oak, detail)
    expect wait_of(town, town.oak) is none
  })
}

test "nothing else ends it or makes it longer, even more notes than a call sheet shows" {
  play(() => {
    town = riverside()
    town.get_no_answer(town.grace)
    wait(10m)
    add_special(town.bo, town.grace, closing("03-29", "03-29"))
    remove_special(town.bo, town.grace, closing("03-29", "03-29"))
    town.bo.send(Server.callers.start(town.grace))
    town.bo.send(Server.callers.finish(town.grace))
    for is_retired in [true, false] {
      town.admin.send(Server.pantries.set_retired(town.grace, is_retired))
    }

    for _ in 0..101 {
      town.bo.send(Server.call_sheet.add_note(town.grace, "Ask for Sam."))
    }

    confirm_details(town.bo, town.mill)
    expect wait_of(town, town.grace) == "12:00"
  })
}

test "a 'No answer' from while the server's clock was fast doesn't hold a pantry back for longer" {
  error = each(10m, 24h * 3)
  play(() => {
    town = riverside()
    move_clock(error)
    town.get_no_answer(town.oak)
    move_clock(-error)
    expect wait_of(town, town.oak) is none

    town.get_no_answer(town.oak)
    expect wait_of(town, town.oak) == "12:00"
  })
}

test "if a confirmation races a 'No answer', the one that's saved last decides" {
  play(() => {
    town = riverside()
    seen = look(town.bo, town.oak, :address)
    replies = simulate(only: [], () => tasks.map_index(2, i => {
      if i == 0 {
        town.ann.post_call(Server.call_sheet.log_no_answer(town.oak))
      } else {
        town.bo.post_call(Server.call_sheet.confirm(seen))
      }
    }))

    expect replies.all(reply => reply.status() == 200)
    latest = town.bo.send(Server.call_sheet.get(town.oak)).history[0]
    expect wait_of(town, town.oak) == if latest.event is :no_answer { some("12:00") } else { none }
  })
}

test "a row gives the end of the wait in the same time zone as the history" with test_tabs {
  play(() => {
    town = riverside()
    set_policy(town.admin, "Europe/Berlin")
    town.get_no_answer(town.oak)
    tab = open_blank_tab()
    tab.set_time_zone("America/Chicago")
    tab.visit("/pantries/{town.oak}")
    sign_in_by_form(tab, "bo", "a-password")
    expect tab.texts(css(".history li small")) == ["Mar 22, 2027, 5:00 AM"]
    tab.click("Back to the call list")
    expect tab.texts(css(".wait")) == ["Try again after 7:00 AM"]
  })
}
