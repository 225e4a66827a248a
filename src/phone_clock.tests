// The page goes by the server's time, whatever the phone's clock says.
import test_tabs { BrowserTab, css, open_tab }
import server/scenarios { TestClient, anonymous, main_host, wait }
import ../share/hours { opening }
import ./account { signed_in }
import ./call_sheet { confirm_details }
import ./directory
import ./main { play_with_phone_clocks }
import ./pantries { add_pantry }
import ./policy { set_policy }

with scenarios, test_tabs

// Lists a pantry whose hours lapse on Wednesday, March 31 at 9:00, while it's open.
fn confirm_grace() -> TestClient {
  admin = signed_in("admin")
  set_policy(admin, "UTC")
  confirm_details(admin, add_pantry(admin, "Grace", "Riverside", [
    opening(:wednesday, "08:00", "17:00"),
  ]))
  admin
}

fn move_phone_clock(by: Duration) { main_host().move_clock(by) }

fn says_open(tab: BrowserTab) -> Bool { tab.texts(css(".door")) == ["Open now, until 5:00 PM"] }

fn counts_as_hidden(tab: BrowserTab) -> Bool {
  tab.count(css(".listing")) == 0 and tab.has_text(css(".hidden-count"), "1 pantry is hidden")
}

test "a phone that's five hours slow or fast drops a pantry at its deadline, with no signal" {
  error = each(-5h, 5h)
  play_with_phone_clocks(() => {
    _ = confirm_grace()
    wait(24h * 30 - 10m)
    move_phone_clock(error)
    tab = open_tab("/")
    expect says_open(tab)
    tab.set_network(:offline)
    wait(20m)
    expect counts_as_hidden(tab)
  })
}

type MinutesWrong = Int where -60 * 24 * 400 <= it <= 60 * 24 * 400
type MinutesOld = Int where 0 <= it <= 60 * 24 * 40

test "every screen reads the same on a phone whose clock is wrong" (
  error: MinutesWrong,
  age: MinutesOld,
) {
  set_time_limit(5m)
  play_with_phone_clocks(() => {
    admin = confirm_grace()
    addresses: List<Text> = ["/", "/calls", "/pantries/{admin.send(Server.pantries.list())[0].id}"]
    wait(1m * age + 30s)
    right = addresses.map(address => admin.open_tab(address, browser: "right").screen())
    move_phone_clock(1m * error)
    expect addresses.map(address => admin.open_tab(address, browser: "wrong").screen()) == right
  })
}

type Minutes = Int where 0 <= it <= 30

// When the listing changes by itself, in hours from its confirmation.
table Turn | hours: Int {
  ages     | 480
  closes   | 560
  lapses   | 720
}

test "a phone whose clock is wrong still agrees with the server after it loses its signal" (
  error: MinutesWrong,
  turn: Turn,
  before: Minutes,
  after: Minutes,
) {
  set_time_limit(5m)
  play_with_phone_clocks(() => {
    _ = confirm_grace()
    wait(1h * turn.hours - 1m * before - 30s)
    move_phone_clock(1m * error)
    tab = open_tab("/")
    tab.set_network(:offline)
    wait(1m * after)

    found = anonymous().send(Server.directory.search(none, none))
    expect tab.texts(css(".listing h3")) == found.listings.map(it => it.name)
    expect tab.count(css(".line .caution")) == found.listings.count(it => it.hours.is_aging)
    expect counts_as_hidden(tab) == (found.hidden_count == 1)
    expect says_open(tab) == found.listings.any(it => it.status?.door is some(:open(_)))
  })
}
