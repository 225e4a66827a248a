import test_tabs { open_tab }
import server/scenarios { anonymous }
import ./main { play }
import ./screens { sign_in_by_form }
import ./steps { joined, signed_in }

test "signing in takes the right password, which its owner can change" with scenarios, test_tabs {
  play(() => {
    (_, tab) = (joined("ann"), open_tab("/sign-in"))
    sign_in_by_form(tab, "ann", "a-wrong-one")
    expect tab.is_visible("Those details don't match an account.")
    sign_in_by_form(tab, "ann", "a-password")
    tab.visit("/account")
    tab.type("Current password", "a-password")
    tab.type("New password", "another-password")
    tab.click("Change password")
    expect tab.is_visible("Your password has been changed.")
  })
}

test "nobody joins by themselves, with or without a code" with scenarios {
  code = each<Text?>(none, "")
  play(() => {
    joining = Server.account.join("bo", "bo@example.com", "a-password", code)
    expect anonymous().send(joining) fails e
      and e.kind is :forbidden
      and e.message == "You need an invitation to join."
    expect anonymous().send(Server.account.sign_in("bo@example.com", "a-password")) fails _
  })
}

test "the first admin gives themselves a name" with scenarios, test_tabs {
  play(() => {
    admin = signed_in("admin")
    tab = admin.open_tab("/account")
    tab.type("Your name, as the team sees it", "Rosa Díaz")
    tab.click("Save name")
    expect admin.send(Server.account.profile()).name == "Rosa Díaz"
  })
}

test "two who already share a name can each keep it or leave it, but can't respell it" {
  var db = State {}
  for id in ["first", "second"] { db.names.put(id, "Ann") }
  give_name(edit db, "second", "Ann")
  expect give_name(edit db, "second", "ANN") fails e and e.field == "name"
  give_name(edit db, "second", "Ann Lee")
  expect db.names.all().values() == ["Ann", "Ann Lee"]
}
