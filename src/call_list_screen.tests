import test_tabs { BrowserTab, css, open_tab }
import server/scenarios { anonymous, becomes_true, wait }
import ../share/freshness { TrustPeriods }
import ./account { joined, sign_in_by_form, signed_in }
import ./call_sheet { confirm_details, look }
import ./main { play }
import ./pantries { add_pantry }
import ./policy { set_policy }
import ./reports
import ./town { sample_town }

with scenarios, test_tabs

test "a volunteer signs in to a list that says whom to call first, and why" {
  play(() => {
    (town, tab) = (sample_town(), open_tab("/"))
    town.ann.send(Server.call_sheet.log_no_answer(town.bethel))
    tab.click("Volunteer sign-in")
    sign_in_by_form(tab, "ann", "a-password")

    expect tab.is_visible("4 pantries need a call. Start at the top.")
    expect tab.texts(css("h2")) == [
      "Last trustworthy pantry in its neighborhood",
      "Neighborhood has nothing to show",
      "Hidden from visitors",
      "Due for a check",
      "Up to date",
    ]
    expect tab.texts(css(".who a"))
      == ["Bethel Church", "Corner Cupboard", "Mill Road", "Grace Kitchen", "Canal Street"]
    expect tab.texts(css(".place"))[..4] == ["1", "2", "3", "4"]
    expect tab.texts(css(".who small"))[0] == "Hilltop · (312) 555-0147"
    expect tab.texts(css(".group-aging .badge")) == ["Hours aging", "Phone doubtful"]
    expect tab.texts(css(".deadline"))
      == ["Will be hidden in 9 days", "Will be hidden in 9 days", "Will be hidden in 30 days"]
    expect tab.texts(css(".progress small"))[..3]
      == ["ann got no answer, now", "Never called", "ann marked the hours as doubtful, now"]
  })
}

test "a pantry goes to the top of an open list when the other one nearby is hidden" {
  play(() => {
    town = sample_town()
    confirm_details(town.ann, town.bethel)
    tab = town.admin.open_tab("/calls")
    expect tab.texts(css(".who a"))[0] == "Corner Cupboard" and tab.is_visible("Last in Hilltop")

    _ = town.ann.send(Server.call_sheet.doubt(look(town.ann, town.canal, :address)))
    expect becomes_true(3s, () => tab.texts(css(".who a"))[0] == "Grace Kitchen")
  })
}

// The headings, each followed by its pantries.
fn outline(tab: BrowserTab) -> Text { tab.texts(css("h2, .who a")).join(", ") }

test "a neighborhood that could lose every pantry comes before the hidden ones, until one is safe" {
  play(() => {
    (admin, ann) = (signed_in("admin"), joined("ann"))
    (b, a) = (add_pantry(admin, "B", "Hilltop"), add_pantry(admin, "A", "Hilltop"))
    confirm_details(ann, a)
    wait(10m)
    confirm_details(ann, b)
    wait(24h * 29)
    for id in [add_pantry(admin, "C", "Riverside"), add_pantry(admin, "D", "Riverside")] {
      confirm_details(ann, id)
    }

    _ = add_pantry(admin, "E", "Riverside")
    tab = ann.open_tab("/calls")
    (at_risk, hidden) = ("Neighborhood could lose every pantry", "Hidden from visitors")
    expect outline(tab) == "{at_risk}, A, B, {hidden}, E, Up to date, C, D"

    anonymous().send(Server.reports.add(b, :phone))
    tab.reload()
    expect outline(tab) == "Reported by a visitor, B, {at_risk}, A, {hidden}, E, Up to date, C, D"

    confirm_details(ann, b, [:phone, :hours])
    tab.reload()
    expect outline(tab) == "{hidden}, E, Due for a check, A, Up to date, C, D, B"
  })
}

test "hours that have expired are said to have, on the list and on the call sheet" {
  play(() => {
    town = sample_town()
    set_policy(town.admin, "UTC", TrustPeriods { hours: 20 })
    tab = town.ann.open_tab("/calls")
    expect tab.texts(css(".group-neighborhood_has_none .who a"))
      == ["Corner Cupboard", "Bethel Church"]
    expect tab.texts(css(".group-neighborhood_has_none .deadline")) == ["Hidden yesterday"]
    tab.click("Bethel Church")
    expect tab.texts(css(".trust"))[0] == "Confirmed 21 days ago by ann. Expired yesterday."
  })
}

test "a visitor is asked to sign in, and a volunteer is told when there's nobody to call" {
  play(() => {
    expect open_tab("/calls").is_visible("Sign in")
    expect joined("ann").open_tab("/calls").screen().contains("There's nobody to call")
  })
}
