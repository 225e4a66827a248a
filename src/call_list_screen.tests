import test_tabs { css, open_tab }
import server/scenarios { anonymous, becomes_true, wait }
import ../share/freshness { TrustPeriods }
import ../share/sample_dates { closing }
import ./call_sheet
import ./main { play }
import ./reports
import ./screens { outline, sign_in_by_form }
import ./steps {
  add_pantry, add_special, confirm_details, doubt_detail, joined, set_policy, signed_in, wait_until,
}
import ./town { OnePantry, only_grace, sample_town }

with scenarios, test_tabs

test "a volunteer signs in to a list that says whom to call first, and why" {
  play(() => {
    (town, tab) = (sample_town(), open_tab("/"))
    town.ann.send(Server.call_sheet.log_no_answer(town.bethel))
    tab.click("Volunteer sign-in")
    sign_in_by_form(tab, "ann", "a-password")

    expect tab.is_visible("4 pantries need a call. Start at the top.")
    expect tab.texts(css("h2")) == [
      "Last trustworthy pantry in its neighborhood",
      "Neighborhood has nothing to show",
      "Hidden from visitors",
      "Due for a check",
      "Up to date",
    ]
    expect tab.texts(css(".who a"))
      == ["Bethel Church", "Corner Cupboard", "Mill Road", "Grace Kitchen", "Canal Street"]
    expect tab.texts(css(".place"))[..4] == ["1", "2", "3", "4"]
    expect tab.texts(css(".who small"))[0] == "Hilltop · (312) 555-0147"
    expect tab.texts(css(".group-aging .badge")) == ["Hours aging", "Phone doubtful"]
    expect tab.texts(css(".deadline"))
      == ["Will be hidden in 9 days", "Will be hidden in 9 days", "Will be hidden in 30 days"]
    expect tab.texts(css(".progress small"))[..3]
      == ["ann got no answer, now", "Never called", "ann marked the hours as doubtful, now"]
  })
}

test "a pantry goes to the top of an open list when the other one nearby is hidden" {
  play(() => {
    town = sample_town()
    confirm_details(town.ann, town.bethel)
    tab = town.admin.open_tab("/calls")
    expect tab.texts(css(".who a"))[0] == "Corner Cupboard" and tab.is_visible("Last in Hilltop")

    doubt_detail(town.ann, town.canal, :address)
    expect becomes_true(3s, () => tab.texts(css(".who a"))[0] == "Grace Kitchen")
  })
}

test "a neighborhood that could lose every pantry comes before the hidden ones, until one is safe" {
  play(() => {
    (admin, ann) = (signed_in("admin"), joined("ann"))
    (b, a) = (add_pantry(admin, "B", "Hilltop"), add_pantry(admin, "A", "Hilltop"))
    confirm_details(ann, a)
    wait(10m)
    confirm_details(ann, b)
    wait(24h * 29)
    for id in [add_pantry(admin, "C", "Riverside"), add_pantry(admin, "D", "Riverside")] {
      confirm_details(ann, id)
    }

    _ = add_pantry(admin, "E", "Riverside")
    tab = ann.open_tab("/calls")
    (at_risk, hidden) = ("Neighborhood could lose every pantry", "Hidden from visitors")
    expect outline(tab) == "{at_risk}, A, B, {hidden}, E, Up to date, C, D"

    anonymous().send(Server.reports.add(b, :phone))
    tab.reload()
    expect outline(tab) == "Reported by a visitor, B, {at_risk}, A, {hidden}, E, Up to date, C, D"

    confirm_details(ann, b, [:phone, :hours])
    tab.reload()
    expect outline(tab) == "{hidden}, E, Due for a check, A, Up to date, C, D, B"
  })
}

test "a pantry's neighbors can't count on it while it's closed for all of the coming week" {
  is_doubted = each(false, true)
  play(() => {
    OnePantry { admin, ann, grace } = only_grace()
    wait_until("03-22", "10:00")
    _ = add_pantry(admin, "Bethel", "Hilltop")
    (canal, mill) = (add_pantry(admin, "Canal", "Riverside"), add_pantry(admin, "Mill", "Hilltop"))
    for id in [canal[..], mill] { confirm_details(ann, id) }
    tab = ann.open_tab("/calls")
    usual = "Hidden from visitors, Bethel, Due for a check, Grace, Up to date, Mill, Canal"
    expect outline(tab) == usual and tab.count(css(".closed")) == 0

    add_special(ann, canal, closing("03-22", "03-27"))
    tab.reload()
    expect outline(tab) == usual and tab.texts(css(".closed")) == ["Closed through Mar 27"]

    add_special(ann, canal, closing("03-28", "03-28"))
    tab.reload()
    rest = "Hidden from visitors, Bethel, Up to date, Mill, Canal"
    expect outline(tab) == "Last trustworthy pantry in its neighborhood, Grace, {rest}"
    expect tab.texts(css(".who a, .closed"))[3..] == ["Canal", "Closed through Mar 28"]

    if is_doubted {
      doubt_detail(ann, grace, :hours)
      tab.reload()
      expect tab.texts(css(".group-neighborhood_has_none .who a")) == ["Grace"]
    } else {
      tab.close()
      wait_until("03-23", "00:00")
      expect outline(ann.open_tab("/calls")) == usual
    }
  })
}

test "hours that have expired are said to have, on the list and on the call sheet" {
  play(() => {
    town = sample_town()
    set_policy(town.admin, "UTC", TrustPeriods { hours: 20 })
    tab = town.ann.open_tab("/calls")
    expect tab.texts(css(".group-neighborhood_has_none .who a"))
      == ["Corner Cupboard", "Bethel Church"]
    expect tab.texts(css(".group-neighborhood_has_none .deadline")) == ["Hidden yesterday"]
    tab.click("Bethel Church")
    expect tab.texts(css(".trust"))[0] == "Confirmed 21 days ago by ann. Expired yesterday."
  })
}

test "a visitor is asked to sign in, and a volunteer is told when there's nobody to call" {
  play(() => {
    expect open_tab("/calls").is_visible("Sign in")
    expect joined("ann").open_tab("/calls").screen().contains("There's nobody to call")
  })
}
