import tasks
import test_tabs { css, open_tab }
import server/scenarios { anonymous, wait }
import ./call_list
import ./call_sheet
import ./directory
import ./main { play }
import ./steps { add_pantry, confirm_details, joined, look, signed_in }
import ./town { only_grace, sample_town }

with scenarios

test "a visitor's report puts a fresh pantry on the call list, until that detail is checked"
    with test_tabs {
  play(() => {
    (town, visitor) = (sample_town(), open_tab("/", browser: "visitor"))
    visitor.click("Something wrong with Canal Street?")
    visitor.click("It wasn't open at these hours")
    expect visitor.is_visible("Thank you. A volunteer will check the hours.")

    tab = town.ann.open_tab("/calls")
    expect tab.texts(css(".who a"))
      == ["Bethel Church", "Corner Cupboard", "Canal Street", "Mill Road", "Grace Kitchen"]
    expect tab.texts(css(".group-reported .badge")) == ["Hours reported"]

    tab.click("Canal Street")
    tab.click("Confirm the address")
    expect tab.has_text(css(".detail-hours"), "A visitor says that this is wrong.")
    tab.click("Confirm the hours")
    tab.click("Back to the call list")
    expect tab.texts(css(".group-up_to_date .who a")) == ["Canal Street"]
  })
}

test "a number that's been doubted can't be doubted again, or reported" with test_tabs {
  play(() => {
    (grace, visitor) = (only_grace().grace, open_tab("/", browser: "visitor"))
    complaints: List<Text> = [
      "It wasn't open at these hours",
      "It isn't at this address",
      "The phone number doesn't work",
    ]
    visitor.click("Something wrong with Grace?")
    expect visitor.texts(css("[role=menuitem]")) == complaints
    visitor.press("escape")

    sheet = joined("bo").open_tab("/pantries/{grace}")
    sheet.click("Mark the phone number as doubtful")
    sheet.click(css("dialog button", text: "Mark as doubtful"))
    expect sheet.texts(css(".detail-phone .trust")) == ["Marked as doubtful by bo."]
    expect sheet.texts(css(".detail-phone button")) == ["Confirm", "Change"]

    wait(5s)
    expect visitor.texts(css(".line-phone")) == ["We don't have a confirmed number."]
    visitor.click("Something wrong with Grace?")
    expect visitor.texts(css("[role=menuitem]")) == complaints[..2]
  })
}

test "reports change nothing that visitors see, and don't pile up" {
  play(() => {
    (town, search) = (sample_town(), Server.directory.search(none, none))
    before = anonymous().send(search)
    for detail in Detail.all[..] + Detail.all {
      anonymous().send(Server.reports.add(town.canal, detail))
    }

    expect anonymous().send(search) == before

    confirm_details(town.ann, town.canal, [:address])
    listed = town.ann.send(Server.call_list.get()).first_where(it => it.id == town.canal) else never
    expect listed.reported == [:hours, :phone]
  })
}

test "a report of a hidden pantry is answered as if there were no such pantry" {
  play(() => {
    id = each(sample_town().mill, "nothing")
    expect anonymous().send(Server.reports.add(id, :hours)) fails e
      and e.message == "That pantry is no longer in the directory."
  })
}

test "no report is lost when two arrive while a volunteer is answering a third" {
  play(() => {
    admin = signed_in("admin")
    id = add_pantry(admin, "Grace", "Riverside")
    confirm_details(admin, id)
    anonymous().send(Server.reports.add(id, :hours))
    confirming = Server.call_sheet.confirm(look(admin, id, :hours))
    _ = simulate(only: [], () => tasks.map_index(3, i => {
      if i == 0 {
        admin.send(confirming)
      } else {
        anonymous().send(Server.reports.add(id, Detail.all[i]))
      }
    }))

    sheet = admin.send(Server.call_sheet.get(id))
    expect sheet.details.map(it => it.is_reported) == [false, true, true]
  })
}
