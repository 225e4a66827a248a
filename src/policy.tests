import test_tabs { css, open_blank_tab, open_tab }
import server/scenarios
import ./main { play }
import ./screens { sign_in_by_form }
import ./steps { set_policy, signed_in }
import ./town { sample_town }

with scenarios

test "a time zone has to be a real one" {
  play(() => {
    expect set_policy(signed_in("admin"), "America/Springfield") fails e
      and e.message == "Choose a time zone from the list."
  })
}

test "a coordinator is shown what a shorter period would hide, before they save it" with test_tabs {
  play(() => {
    tab = sample_town().admin.open_tab("/settings")
    tab.type("Hours", "0")
    tab.click("Save")
    expect tab.is_visible("Choose from 1 to 730 days.")

    tab.type("Hours", "21")
    tab.type("Phone numbers", "10")
    expect tab.is_visible("Visitors would see 1 pantry, where they now see 3.")
    expect tab.texts(css(".timeline li:nth-child(2)"))
      == ["Caution after 14 days", "Caution after 120 days", "Caution after 6d 16h"]
    tab.click("Save")
    expect open_tab("/", browser: "visitor").texts(css(".listing h3")) == ["Canal Street"]
    expect signed_in("admin").send(Server.policy.get())
      == Policy { hours: 21, address: 180, phone: 10, time_zone: "UTC" }
  })
}

test "a new coordinator is asked for a time zone, and is offered their own" with test_tabs {
  play(() => {
    (admin, tab) = (signed_in("admin"), open_blank_tab())
    tab.set_time_zone("America/New_York")
    tab.visit("/calls")
    sign_in_by_form(tab, "admin", "a-password")
    tab.click("Choose a time zone")
    expect tab.value("Time zone") == "America/New York"
    tab.click("Save")
    expect admin.send(Server.policy.get()).time_zone == "America/New_York"

    tab.type("Time zone", "los ang")
    tab.click("America/Los Angeles")
    tab.click("Save")
    expect admin.send(Server.policy.get()).time_zone == "America/Los_Angeles"
    tab.click("Calls")
    expect not tab.is_visible("Choose a time zone")
  })
}
