// Nobody can pass their calls off as someone else's.
import calls { Edit }
import tasks
import test_tabs { css }
import server/scenarios { TestClient, checkpoint }
import ./account { UserName }
import ./call_list
import ./call_sheet
import ./main { play }
import ./people
import ./steps { add_pantry, confirm_details, invited, joined, mailed_code, signed_in }

with scenarios, test_tabs

fn rename(member: TestClient, name: UserName) {
  was = member.send(Server.account.profile()).name
  _ = member.send(Server.account.set_name(Edit.of(was, name)))
}

test "each call keeps the name that its volunteer had then" {
  play(() => {
    (id, bo) = (add_pantry(signed_in("admin"), "Grace", "Riverside"), joined("Bo"))
    confirm_details(bo, id, [:hours])
    rename(bo, "Robert")
    confirm_details(bo, id, [:address])
    rename(bo, "robert")

    tab = bo.open_tab("/pantries/{id}")
    expect tab.texts(css(".trust"))[..2] == [
      "Confirmed today by Bo. Expires in 30 days.",
      "Confirmed today by Robert. Expires in 180 days.",
    ]
    expect tab.texts(css(".what")) == ["Robert confirmed the address", "Bo confirmed the hours"]
    tab.click("Back to the call list")
    expect tab.texts(css(".progress small")) == ["Robert confirmed the address, now"]
  })
}

test "a volunteer can't take another's name, and a coordinator can't invite a second Ann" {
  play(() => {
    (_, tab) = (joined("Ann"), joined("Bo").open_tab("/account"))
    tab.type("Your name, as the team sees it", each("ann", " ANN "))
    tab.click("Save name")
    expect tab.is_visible("Name: Someone on the team is already called Ann.")

    office = signed_in("admin").open_tab("/people")
    office.type("Their name", "Ann")
    office.type("Their email", "another@example.com")
    office.click("Invite")
    expect office.is_visible("Someone on the team is already called Ann.")
    expect office.count(css(".list li")) == 3
  })
}

test "an invitation can be sent again, and holds its name until it's deleted" {
  play(() => {
    (admin, bo) = (signed_in("admin"), joined("Bo"))
    for _ in 0..2 {
      since = checkpoint()
      admin.send(Server.people.invite("Cy", "cy@example.com", :volunteer))
      _ = mailed_code("Cy", since)
    }

    expect rename(bo, "Cy") fails e and e.field == "name"
    cy = admin.send(Server.people.list()).first_where(it => it.is_invited) else never
    admin.send(Server.people.withdraw(cy.id))
    rename(bo, "Cy")
  })
}

test "of two volunteers and an invitation that ask for one name at once, just one gets it" {
  play(() => {
    (admin, ann, bo) = (signed_in("admin"), joined("Ann"), joined("Bo"))
    simulate(only: [], () => {
      replies = tasks.map_index(3, i => match i {
        0 => ann.post_call(Server.account.set_name(Edit.of("Ann", "Sam")))
        1 => bo.post_call(Server.account.set_name(Edit.of("Bo", "sam")))
        else => admin.post_call(Server.people.invite("SAM", "sam@example.com", :volunteer))
      })

      expect replies.count(reply => reply.status() == 200) == 1
      expect replies.count(reply => reply.contains("is already called")) == 2
    })
  })
}

type Name = ann | bo | cy | di | robert
type Spelling = plain | shouted | padded | with_unseen_mark
type Volunteer = first | second

// The third member has only been invited, so they're renamed by inviting them again.
type Step = rename(Volunteer, Name, Spelling) | invite(Name, Spelling) | call(Volunteer)
type Steps = List<Step> where it.size <= 10

fn spelled(name: Name, spelling: Spelling) -> UserName {
  typed: Text = match spelling {
    :plain => name.name
    :shouted => name.name.upper_ascii()
    :padded => " {name.name}\u{a0} "
    :with_unseen_mark => "{name.name}\u{200b}"
  }

  UserName.of(typed) else never
}

test "a name is refused just when it's another member's, and no entry's name ever changes" (
  steps: Steps,
) {
  set_time_limit(5m)
  play(() => {
    (admin, volunteers) = (signed_in("admin"), [joined("ann"), joined("bo")])
    id = add_pantry(admin, "Grace", "Riverside")
    admin.send(Server.people.invite("cy", "cy@example.com", :volunteer))
    admin.send(Server.people.set_disabled(invited("di").1, true))
    var held = [Name.ann, :bo, :cy, :di].map(name => (name, Spelling.plain))
    var signed = List<Text>()
    for step in [Step.call(:first)] + steps {
      match step {
        :rename(_, name, spelling) | :invite(name, spelling) => {
          (member, typed) =
            (if step is :rename(who, _, _) { Int(who) } else { 2 }, spelled(name, spelling))
          is_accepted = {
            if step is :invite(_, _) {
              admin.send(Server.people.invite(typed, "cy@example.com", :volunteer))
            } else {
              rename(volunteers[member], typed)
            }

            true
          } catch _ {
            false
          }

          expect is_accepted == (held[member].0 == name or held.all(it => it.0 != name))
          if is_accepted { held[member] = (name, spelling) }
        }
        :call(who) => {
          confirm_details(volunteers[Int(who)], id, [:hours])
          signed.insert(0, spelled(held[Int(who)].0, held[Int(who)].1))
        }
      }

      sheet = admin.send(Server.call_sheet.get(id))
      expect sheet.history.map(it => it.name) == signed
      expect sheet.details[0].checked_by == signed[0]
      expect admin.send(Server.call_list.get())[0].latest?.name == signed[0]
    }
  })
}
