import test_tabs { open_tab }
import server/scenarios { Reply, anonymous, checkpoint }
import ./main { play }
import ./screens { sign_in_by_form }
import ./steps { joined, mailed_code, signed_in }

fn post_join(name: Str, code: Text?) -> Reply {
  anonymous().post_call(Server.account.join(name, "{name}@example.com", "a-password", code))
}

test "signing in takes the right password, which its owner can change" with scenarios, test_tabs {
  play(() => {
    (_, tab) = (joined("ann"), open_tab("/sign-in"))
    sign_in_by_form(tab, "ann", "a-wrong-one")
    expect tab.is_visible("Those details don't match an account.")
    sign_in_by_form(tab, "ann", "a-password")
    tab.visit("/account")
    tab.type("Current password", "a-password")
    tab.type("New password", "another-password")
    tab.click("Change password")
    expect tab.is_visible("Your password has been changed.")
  })
}

test "nobody joins without the code that was mailed to their address" with scenarios {
  play(() => {
    since = checkpoint()
    _ = post_join("ann", none)
    code = if anyone_may_join { mailed_code("ann", since) } else { "" }
    refusal = if anyone_may_join { "That code is wrong" } else { "You need an invitation" }
    expect post_join("bo", code).contains(refusal)
    expect anonymous().send(Server.account.sign_in("bo@example.com", "a-password")) fails _
  })
}

test "the first admin gives themselves a name" with scenarios, test_tabs {
  play(() => {
    admin = signed_in("admin")
    tab = admin.open_tab("/account")
    tab.type("Your name, as the team sees it", "Rosa Díaz")
    tab.click("Save name")
    expect admin.send(Server.account.profile()).name == "Rosa Díaz"
  })
}

test "two who already share a name can each keep it or leave it, but can't respell it" {
  var db = State {}
  for id in ["first", "second"] { db.names.put(id, "Ann") }
  give_name(edit db, "second", "Ann")
  expect give_name(edit db, "second", "ANN") fails e and e.field == "name"
  give_name(edit db, "second", "Ann Lee")
  expect db.names.all().values() == ["Ann", "Ann Lee"]
}
