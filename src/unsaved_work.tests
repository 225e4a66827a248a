// Nothing that a volunteer has entered on a call sheet may be lost without their saying so.
import test_tabs { BrowserTab, css }
import server/scenarios { wait }
import ./call_sheet
import ./main { play }
import ./people
import ./screens { enter_closing, sign_in_by_form }
import ./steps { invited }
import ./town { OnePantry, only_grace, sample_town }

with scenarios, test_tabs

type Work = note | address | phone | closing_time | weekday | removed_opening | special_date

fn enter(tab: BrowserTab, work: Work) {
  match work {
    :note => tab.type("Note for the team", "Ask for Rosa.")
    :address => {
      tab.click("Change the address")
      tab.type("New address", "1 Oak St")
    }
    :phone => {
      tab.click("Change the phone number")
      tab.type("New phone number", "555-0199")
    }
    :closing_time => {
      tab.click("Change the hours")
      tab.type("Closes 1", "18:00")
    }
    :weekday => {
      tab.click("Change the hours")
      tab.type("Day 1", "Friday")
    }
    :removed_opening => {
      tab.click("Change the hours")
      tab.click("Remove opening 2")
    }
    :special_date => enter_closing(tab, "2027-04-01", "2027-04-02")
  }
}

fn save(tab: BrowserTab, work: Work) {
  wait(1s)
  tab.click(match work {
    :note => "Add note"
    :special_date => "Add the special date"
    else => "Save and confirm"
  })

  wait(1s)
}

test "no button on the dialer loses what's been entered, unless the volunteer agrees" {
  set_time_limit(5m)
  (work, button) = (each(Work.all), each(0..2))
  play(() => {
    town = sample_town()
    tab = town.ann.open_tab("/pantries/{town.bethel}")
    tab.click("I'm calling now")
    before = town.ann.send(Server.call_sheet.get(town.bethel))
    buttons = tab.texts(css(".dialer button"))
    expect buttons.size == 2

    enter(tab, work)
    wait(1s)
    tab.click(buttons[button])
    expect tab.address() == "/pantries/{town.bethel}"
    tab.click("Stay here")
    expect town.ann.send(Server.call_sheet.get(town.bethel)) == before

    save(tab, work)
    saved = town.ann.send(Server.call_sheet.get(town.bethel)).history[0].event
    expect match work {
      :note => saved is :noted(_)
      :special_date => saved is :added(_)
      else => saved is :corrected(_, _)
    }

    tab.click(buttons[button])
    expect tab.address() == "/calls"
  })
}

test "a volunteer can leave without saving, and isn't asked about a form that they've canceled" {
  is_canceled = each(false, true)
  play(() => {
    town = sample_town()
    tab = town.ann.open_tab("/pantries/{town.bethel}")
    enter(tab, :address)
    if is_canceled { tab.click("Cancel") }
    tab.click("No answer")
    if not is_canceled { tab.click("Leave without saving") }
    expect tab.address() == "/calls"

    sheet = town.ann.send(Server.call_sheet.get(town.bethel))
    expect sheet.history[0].event is :no_answer
      and sheet.details[1].value == :address("410 Summit Ave")
  })
}

test "a note outlasts a session that ends, and can be added after signing in again" {
  play(() => {
    (OnePantry { admin, grace, .. }, (bo, bo_id)) = (only_grace(), invited("bo"))
    tab = bo.open_tab("/pantries/{grace}")
    tab.type("Note for the team", "Ask for Sam.")
    admin.send(Server.people.set_disabled(bo_id, true))
    wait(5s)
    expect tab.is_visible("Your session has ended.") and tab.is_visible("Sign in")
    expect not tab.screen().contains("Create an account")

    admin.send(Server.people.set_disabled(bo_id, false))
    sign_in_by_form(tab, "bo", "a-password")
    expect tab.value("Note for the team") == "Ask for Sam."
    tab.click("Add note")
    expect tab.texts(css(".what"))[0] == "bo left a note"
    expect tab.texts(css(".note")) == ["Ask for Sam."]
  })
}
