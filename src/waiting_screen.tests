// How the call list shows the pantries that are waiting after "No answer".
import test_tabs { BrowserTab, css }
import server/scenarios { anonymous, becomes_true, kill, start, wait }
import ../share/sample_dates { closing, opening }
import ./call_sheet
import ./directory
import ./main { play }
import ./reports
import ./screens { outline }
import ./steps { add_special, confirm_details, correct_detail, doubt_detail, joined, wait_until }
import ./town { OnePantry, Riverside, only_grace, riverside, sample_town }

with scenarios, test_tabs

const usual = "Hidden from visitors, Oak, Due for a check, Grace, Mill, Up to date, Canal"
const oak_waits = "Due for a check, Grace, Mill, Try again later, Oak, Up to date, Canal"

fn waits(tab: BrowserTab) -> List<Text> { tab.texts(css(".wait")) }

// Bo opens the list, and this gives its outline and then each of its waits.
fn read_list(town: Riverside) -> List<Text> {
  tab = town.bo.open_tab("/calls")
  lines = [outline(tab)] + waits(tab)
  tab.close()
  lines
}

test "after 'No answer' a pantry drops for everyone, and comes back in two hours with no reload" {
  play(() => {
    town = riverside()
    (ann, bo) = (town.ann.open_tab("/calls"), town.bo.open_tab("/calls"))
    expect outline(ann) == usual
    ann.click("Oak")
    ann.click("No answer")
    for tab in [ann, bo] {
      expect becomes_true(3s, () => outline(tab) == oak_waits)
      expect waits(tab) == ["Try again after 12:00 PM"]
      expect tab.is_visible("3 pantries need a call. Start at the top.")
      expect tab.texts(css(".place"))[..3] == ["1", "2", "3"]
      expect tab.texts(css(".group-try_again_later :is(.badge, small)")) == [
        "Riverside · 555-0100",
        "Hours unconfirmed",
        "Address unconfirmed",
        "Phone unconfirmed",
        "ann got no answer, now",
      ]
      tab.close()
    }

    wait_until("03-22", "11:59")
    kill()
    start([])
    later = town.bo.open_tab("/calls")
    expect outline(later) == oak_waits and waits(later) == ["Try again after 12:00 PM"]
    wait_until("03-22", "12:00")
    expect becomes_true(5s, () => outline(later) == usual)
    expect not later.screen().contains("Try again")
  })
}

test "the wait that ends soonest is first, and another 'No answer' starts it again" {
  play(() => {
    town = riverside()
    town.get_no_answer(town.mill)
    wait_until("03-22", "10:30")
    town.get_no_answer(town.oak)
    expect read_list(town) == [
      "Due for a check, Grace, Try again later, Mill, Oak, Up to date, Canal",
      "Try again after 12:00 PM",
      "Try again after 12:30 PM",
    ]

    wait_until("03-22", "11:00")
    town.get_no_answer(town.mill)
    expect read_list(town) == [
      "Due for a check, Grace, Try again later, Oak, Mill, Up to date, Canal",
      "Try again after 12:30 PM",
      "Try again after 1:00 PM",
    ]

    wait_until("03-22", "12:30")
    wait(1s)
    expect read_list(town) == [
      "Hidden from visitors, Oak, Due for a check, Grace, Try again later, Mill, Up to date, Canal",
      "Try again after 1:00 PM",
    ]
  })
}

test "a note, a doubt, a closing and 'I'm calling now' leave the wait, and a confirmation ends it" {
  play(() => {
    town = riverside()
    town.get_no_answer(town.oak)
    wait_until("03-22", "10:10")
    town.ann.send(Server.call_sheet.add_note(town.oak, "Try the side office."))
    doubt_detail(town.ann, town.oak, :phone)
    add_special(town.ann, town.oak, closing("03-29", "03-29"))
    expect read_list(town) == [oak_waits, "Try again after 12:00 PM"]

    wait_until("03-22", "10:20")
    sheet = town.bo.open_tab("/pantries/{town.oak}")
    sheet.click("I'm calling now")
    expect sheet.is_visible("Finish the call")
    expect read_list(town) == [oak_waits, "Try again after 12:00 PM"]

    confirm_details(town.bo, town.oak, [:address])
    expect read_list(town) == [usual]
  })
}

test "visitors see nothing of a wait, and their report only moves the pantry once it's over" {
  play(() => {
    (town, search) = (riverside(), Server.directory.search(none, none))
    before = anonymous().send(search)
    town.get_no_answer(town.grace)
    grace_waits =
      "Hidden from visitors, Oak, Due for a check, Mill, Try again later, Grace, Up to date, Canal"
    expect read_list(town) == [grace_waits, "Try again after 12:00 PM"]
    expect anonymous().send(search) == before

    wait_until("03-22", "10:30")
    anonymous().send(Server.reports.add(town.grace, :hours))
    tab = town.bo.open_tab("/calls")
    expect outline(tab) == grace_waits and waits(tab) == ["Try again after 12:00 PM"]
    expect tab.texts(css(".group-try_again_later .badge")) == ["Hours aging", "Hours reported"]
    tab.close()

    wait_until("03-22", "12:00")
    wait(1s)
    expect read_list(town) == [
      "Reported by a visitor, Grace, Hidden from visitors, Oak, Due for a check, Mill, Up to date, Canal",
    ]
  })
}

test "a pantry that's up to date only waits once it needs a call" {
  play(() => {
    town = riverside()
    town.get_no_answer(town.canal)
    expect read_list(town) == [usual]

    wait_until("03-22", "10:30")
    anonymous().send(Server.reports.add(town.canal, :address))
    expect read_list(town) == [
      "Hidden from visitors, Oak, Due for a check, Grace, Mill, Try again later, Canal",
      "Try again after 12:00 PM",
    ]
    expect town.bo.open_tab("/calls").is_visible("4 pantries need a call. Start at the top.")
  })
}

test "a confirmation from before the 'No answer' doesn't end the wait, and a correction after it does" {
  play(() => {
    town = riverside()
    confirm_details(town.ann, town.oak, [:address])
    wait_until("03-22", "10:05")
    town.get_no_answer(town.oak)
    expect read_list(town) == [oak_waits, "Try again after 12:05 PM"]

    wait_until("03-22", "10:15")
    hours = [opening(:friday, "09:00", "12:00")]
    correct_detail(town.ann, town.oak, :hours(hours))
    expect read_list(town) == ["Due for a check, Grace, Mill, Oak, Up to date, Canal"]
  })
}

test "a neighborhood's last pantry stays in the top group while it waits, behind the others there" {
  play(() => {
    town = sample_town()
    doubt_detail(town.ann, town.canal, :hours)
    tab = town.ann.open_tab("/calls")
    top = "Last trustworthy pantry in its neighborhood"
    rest = "Neighborhood has nothing to show, Corner Cupboard, Hidden from visitors, Canal Street, Mill Road"
    expect outline(tab) == "{top}, Bethel Church, Grace Kitchen, {rest}"

    town.ann.send(Server.call_sheet.log_no_answer(town.bethel))
    tab.reload()
    expect outline(tab) == "{top}, Grace Kitchen, Bethel Church, {rest}"
    expect waits(tab) == ["Try again after 11:00 AM"]

    wait(1m)
    town.ann.send(Server.call_sheet.log_no_answer(town.grace))
    tab.reload()
    expect outline(tab) == "{top}, Bethel Church, Grace Kitchen, {rest}"
    expect waits(tab) == ["Try again after 11:00 AM", "Try again after 11:01 AM"]
  })
}

test "a row that's waiting also gives its deadline, and says who is calling" {
  play(() => {
    (OnePantry { ann, grace, .. }, bo) = (only_grace(), joined("bo"))
    anns = ann.open_tab("/calls")
    expect anns.is_visible("Every pantry is up to date. Thank you!")

    anonymous().send(Server.reports.add(grace, :hours))
    ann.send(Server.call_sheet.log_no_answer(grace))
    bos = bo.open_tab("/pantries/{grace}")
    bos.click("I'm calling now")
    bos.click("Back to the call list")
    wait(5s)
    for (tab, line) in [(anns, "bo is calling now"), (bos, "You're calling now")] {
      expect outline(tab) == "Last trustworthy pantry in its neighborhood, Grace"
      expect tab.texts(css(".progress > *"))
        == ["Try again after 11:00 AM", "Will be hidden in 30 days", line]
    }
  })
}
