// Nobody can pass their calls off as someone else's.
import calls { Edit }
import test_tabs { css }
import server/scenarios { TestClient }
import ./account { UserName, joined, signed_in }
import ./call_sheet { confirm_details }
import ./main { play }
import ./pantries { add_pantry }
import ./people

with scenarios, test_tabs

fn rename(member: TestClient, name: UserName) {
  was = member.send(Server.account.profile()).name
  _ = member.send(Server.account.set_name(Edit.of(was, name)))
}

test "each call keeps the name that its volunteer had then" {
  play(() => {
    (id, bo) = (add_pantry(signed_in("admin"), "Grace", "Riverside"), joined("Bo"))
    confirm_details(bo, id, [:hours])
    rename(bo, "Robert")
    confirm_details(bo, id, [:address])
    rename(bo, "robert")

    tab = bo.open_tab("/pantries/{id}")
    expect tab.texts(css(".trust"))[..2] == [
      "Confirmed today by Bo. Expires in 30 days.",
      "Confirmed today by Robert. Expires in 180 days.",
    ]
    expect tab.texts(css(".what")) == ["Robert confirmed the address", "Bo confirmed the hours"]
    tab.click("Back to the call list")
    expect tab.texts(css(".progress small")) == ["Robert confirmed the address, now"]
  })
}

test "a volunteer can't take another's name, and a coordinator can't invite a second Ann" {
  play(() => {
    (_, tab) = (joined("Ann"), joined("Bo").open_tab("/account"))
    tab.type("Your name, as the team sees it", each("ann", " ANN "))
    tab.click("Save name")
    expect tab.is_visible("Someone on the team is already called Ann.")

    office = signed_in("admin").open_tab("/people")
    office.type("Their name", "Ann")
    office.type("Their email", "another@example.com")
    office.click("Invite")
    expect office.is_visible("Someone on the team is already called Ann.")
    expect office.count(css(".list li")) == 3
  })
}
