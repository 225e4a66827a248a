// What visitors are told about a pantry that has special dates.
import test_tabs { BrowserTab, css, open_tab }
import server/scenarios
import ../share/hours { opening }
import ../share/special_dates { closing, one_off }
import ./account { signed_in }
import ./call_sheet { add_special, confirm_details, look, remove_special }
import ./main { play }
import ./pantries { add_pantry }
import ./policy { set_policy }
import ./town { OnePantry, only_grace, wait_until }

with scenarios, test_tabs

// Each line is a listing's name and what it says about its door.
fn doors_at(address: Str) -> List<Text> {
  tab = open_tab(address, browser: "visitor")
  lines = tab.texts(css(".listing h3, .door")).chunks(2).map(it => it.join(": "))
  tab.close()
  lines
}

test "a closed pantry opens after its closing, and is still found by its usual weekday" {
  (last, door) = each(
    ("03-18", "Grace: Opens Monday, Mar 22 at 9:00 AM"),
    ("05-31", "Grace: May open Thursday, Jun 3 at 9:00 AM. Not confirmed that far ahead."),
  )

  play(() => {
    OnePantry { ann, grace, .. } = only_grace()
    add_special(ann, grace, closing("03-08", last, "Repairs"))
    wait_until("03-08", "09:30")
    expect doors_at("/") == [door]
    expect doors_at("/?day=monday").size == 1
  })
}

test "one-off hours replace the usual ones, and are found by their weekday until they end" {
  play(() => {
    OnePantry { ann, grace, .. } = only_grace()
    add_special(ann, grace, one_off("03-04", "14:00", "16:00"))
    add_special(ann, grace, one_off("03-06", "10:00", "11:00"))
    wait_until("03-04", "09:30")
    expect doors_at("/") == ["Grace: Opens today at 2:00 PM"]
    expect doors_at("/?day=saturday") == ["Grace: Opens Saturday, Mar 6 at 10:00 AM"]

    add_special(ann, grace, closing("03-05", "03-07"))
    expect doors_at("/?day=saturday").is_empty()
    remove_special(ann, grace, closing("03-05", "03-07"))

    wait_until("03-06", "10:30")
    expect doors_at(each("/", "/?day=saturday")) == ["Grace: Open now, until 11:00 AM"]
    wait_until("03-06", "11:00")
    expect doors_at("/?day=saturday").is_empty()
  })
}

test "the order of the results follows the special dates" {
  play(() => {
    OnePantry { admin, ann, grace } = only_grace()
    mill = add_pantry(admin, "Mill", "Riverside", [opening(:friday, "09:00", "12:00")])
    confirm_details(ann, mill)
    add_special(ann, grace, closing("03-01", "03-01"))
    add_special(ann, mill, one_off("03-02", "08:00", "09:00"))
    expect doors_at("/")
      == ["Mill: Opens tomorrow at 8:00 AM", "Grace: Opens Thursday, Mar 4 at 9:00 AM"]
  })
}

test "one-off hours don't keep a pantry shown past its hours' deadline" {
  play(() => {
    OnePantry { ann, grace, .. } = only_grace()
    wait_until("03-25", "10:00")
    add_special(ann, grace, one_off("03-31", "08:00", "17:00"))
    wait_until("03-31", "08:30")
    expect doors_at("/") == ["Grace: Open now, until 5:00 PM"]
    wait_until("03-31", "09:30")
    expect doors_at("/").is_empty()
  })
}

test "a closing goes by the pantries' time zone" {
  play(() => {
    admin = signed_in("admin")
    set_policy(admin, "America/Chicago")
    hours = [opening(:sunday, "18:00", "21:00"), opening(:monday, "18:00", "21:00")]
    id = add_pantry(admin, "Lake", "Riverside", hours)
    confirm_details(admin, id)
    add_special(admin, id, closing("03-08", "03-08"))
    wait_until("03-08", "01:00")
    expect doors_at("/") == ["Lake: Open now, until 9:00 PM"]
    wait_until("03-09", "01:00")
    expect doors_at("/") == ["Lake: Opens Sunday, Mar 14 at 6:00 PM"]
  })
}

test "a closing is hidden with its pantry, and applies to the hours that it comes back with" {
  play(() => {
    OnePantry { admin, ann, grace } = only_grace()
    add_special(ann, grace, closing("03-09", "03-09", "Repairs"))
    wait_until("03-02", "09:00")
    for is_retired in [true, false] { admin.send(Server.pantries.set_retired(grace, is_retired)) }
    tab = open_tab("/", browser: "visitor")
    expect ["Grace", "Repairs", "03-09"].all(secret => not tab.received_text().contains(secret))
    tab.close()

    tuesdays = [opening(:tuesday, "09:00", "12:00")]
    _ = ann.send(Server.call_sheet.correct(look(ann, grace, :hours), :hours(tuesdays)))
    wait_until("03-09", "09:30")
    expect doors_at("/") == ["Grace: Opens Tuesday, Mar 16 at 9:00 AM"]
  })
}
