// The page goes by the server's time, whatever the phone's clock says.
import net
import tasks
import test_tabs { BrowserTab, css, open_tab }
import server/scenarios { TestClient, anonymous, becomes_true, main_host, move_clock, wait }
import ../share/sample_dates { opening }
import ./directory
import ./main { run_server }
import ./pantries
import ./steps { add_pantry, confirm_details, set_policy, signed_in }

with scenarios, test_tabs

// A scene's tabs go by the clock of its first machine. This runs the server on a second, which the
// first passes its connections on to, so that `main_host().move_clock` moves only the phones'
// clocks. It has no mail, so the admin is its only member.
fn play_with_phone_clocks(scene: fn()) {
  settings: [Str] = [
    "ADMIN_EMAIL=admin@example.com",
    "ADMIN_PASSWORD=a-password",
    "HOST=0.0.0.0",
    "HOSTS=cloud",
    "PORT={scenarios.port}",
    "STET_BEHIND_PROXY=none",
  ]

  scenarios.run(pass_connections_on, other_programs: _ => run_server(), () => {
    scenarios.host("cloud").start_service(settings.join(" "), program: "server")
    scene()
  })
}

fn pass_connections_on() -> u8 {
  listener = net.listen("127.0.0.1", scenarios.port) catch _ { return 1 }
  tasks.workers(
    () => listener.next_client(),
    phone => {
      server = net.connect("cloud", scenarios.port) catch _ { return }
      _ = tasks.race(() => pass_bytes_on(phone, server), () => pass_bytes_on(server, phone))
    },
  )

  0
}

// This ends when either side hangs up, cleanly or not.
fn pass_bytes_on(from: net.Conn, to: net.Conn) {
  {
    while from.next() is some(bytes) { to.add(bytes) }
  } catch _ {}
}

// Lists a pantry whose hours lapse on Wednesday, March 31 at 9:00, while it's open.
fn confirm_grace() -> TestClient {
  admin = signed_in("admin")
  set_policy(admin, "UTC")
  confirm_details(admin, add_pantry(admin, "Grace", "Riverside", [
    opening(:wednesday, "08:00", "17:00"),
  ]))
  admin
}

fn move_phone_clock(by: Duration) { main_host().move_clock(by) }

fn says_open(tab: BrowserTab) -> Bool { tab.texts(css(".door")) == ["Open now, until 5:00 PM"] }

fn counts_as_hidden(tab: BrowserTab) -> Bool {
  tab.count(css(".listing")) == 0 and tab.has_text(css(".hidden-count"), "1 pantry is hidden")
}

test "a phone that's five hours slow or fast drops a pantry at its deadline, with no signal" {
  error = each(-5h, 5h)
  play_with_phone_clocks(() => {
    _ = confirm_grace()
    wait(24h * 30 - 10m)
    move_phone_clock(error)
    tab = open_tab("/")
    expect says_open(tab)
    tab.set_network(:offline)
    wait(20m)
    expect counts_as_hidden(tab)
  })
}

type MinutesWrong = Int where -60 * 24 * 400 <= it <= 60 * 24 * 400
type MinutesOld = Int where 0 <= it <= 60 * 24 * 40

test "every screen reads the same on a phone whose clock is wrong" (
  error: MinutesWrong,
  age: MinutesOld,
) {
  set_time_limit(5m)
  play_with_phone_clocks(() => {
    admin = confirm_grace()
    addresses: List<Text> = ["/", "/calls", "/pantries/{admin.send(Server.pantries.list())[0].id}"]
    wait(1m * age + 30s)
    right = addresses.map(address => admin.open_tab(address, browser: "right").screen())
    move_phone_clock(1m * error)
    expect addresses.map(address => admin.open_tab(address, browser: "wrong").screen()) == right
  })
}

type Minutes = Int where 0 <= it <= 30

// When the listing changes by itself, in hours from its confirmation.
table Turn | hours: Int {
  ages     | 480
  closes   | 560
  lapses   | 720
}

test "a phone whose clock is wrong still agrees with the server after it loses its signal" (
  error: MinutesWrong,
  turn: Turn,
  before: Minutes,
  after: Minutes,
) {
  set_time_limit(5m)
  play_with_phone_clocks(() => {
    _ = confirm_grace()
    wait(1h * turn.hours - 1m * before - 30s)
    move_phone_clock(1m * error)
    tab = open_tab("/")
    tab.set_network(:offline)
    wait(1m * after)

    found = anonymous().send(Server.directory.search(none, none))
    expect tab.texts(css(".listing h3")) == found.listings.map(it => it.name)
    expect tab.count(css(".line .caution")) == found.listings.count(it => it.hours.is_aging)
    expect counts_as_hidden(tab) == (found.hidden_count == 1)
    expect says_open(tab) == found.listings.any(it => it.status?.door is some(:open(_)))
  })
}

// Opens the directory on a phone, ten minutes before the hours' deadline.
fn open_near_deadline() -> BrowserTab {
  _ = confirm_grace()
  wait(24h * 30 - 10m)
  open_tab("/")
}

test "setting a phone's clock back, with no signal, doesn't keep a pantry open" {
  play_with_phone_clocks(() => {
    tab = open_near_deadline()
    tab.set_network(:offline)
    move_phone_clock(-5h)
    wait(9m)
    expect says_open(tab)
    wait(70s)
    expect counts_as_hidden(tab)
  })
}

test "setting it forward counts as time that has passed, until the signal is back" {
  play_with_phone_clocks(() => {
    tab = open_near_deadline()
    tab.set_network(:offline)
    move_phone_clock(5h)
    wait(6s)
    expect counts_as_hidden(tab)
    tab.set_network(:ok)
    expect becomes_true(10s, () => says_open(tab))
  })
}

test "going Back to old results doesn't put the page's time back" {
  play_with_phone_clocks(() => {
    tab = open_near_deadline()
    wait(9m)
    for _ in 0..2 {
      tab.click("Volunteer sign-in")
      wait(10s)
      tab.click("Open Pantry")
      wait(10s)
    }

    tab.set_network(:offline)
    for _ in 0..2 {
      tab.back()
      wait(5s)
    }

    expect says_open(tab)
    wait(16s)
    expect counts_as_hidden(tab)
  })
}

test "nor does an answer that's only read after the phone has been asleep" {
  play_with_phone_clocks(() => {
    tab = open_near_deadline()
    tab.hide()
    wait(10s)
    tab.set_network(:late_reply(1s), only: "POST /_calls/directory/server_time")
    tab.show()
    tab.hide()
    move_clock(20m)
    wait(2s)
    tab.set_network(:offline)
    tab.show()
    expect counts_as_hidden(tab)
  })
}
