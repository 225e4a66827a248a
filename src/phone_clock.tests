// The page goes by the server's time, whatever the phone's clock says.
import test_tabs { BrowserTab, css, open_tab }
import server/scenarios { TestClient, main_host, wait }
import ../share/hours { opening }
import ./account { signed_in }
import ./call_sheet { confirm_details }
import ./main { play_with_phone_clocks }
import ./pantries { add_pantry }
import ./policy { set_policy }

with scenarios, test_tabs

// Lists a pantry whose hours lapse on Wednesday, March 31 at 9:00, while it's open.
fn confirm_grace() -> TestClient {
  admin = signed_in("admin")
  set_policy(admin, "UTC")
  confirm_details(admin, add_pantry(admin, "Grace", "Riverside", [
    opening(:wednesday, "08:00", "17:00"),
  ]))
  admin
}

fn move_phone_clock(by: Duration) { main_host().move_clock(by) }

fn says_open(tab: BrowserTab) -> Bool { tab.texts(css(".door")) == ["Open now, until 5:00 PM"] }

fn counts_as_hidden(tab: BrowserTab) -> Bool {
  tab.count(css(".listing")) == 0 and tab.has_text(css(".hidden-count"), "1 pantry is hidden")
}

test "a phone that's five hours slow or fast drops a pantry at its deadline, with no signal" {
  error = each(-5h, 5h)
  play_with_phone_clocks(() => {
    _ = confirm_grace()
    wait(24h * 30 - 10m)
    move_phone_clock(error)
    tab = open_tab("/")
    expect says_open(tab)
    tab.set_network(:offline)
    wait(20m)
    expect counts_as_hidden(tab)
  })
}
