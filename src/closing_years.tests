// The dates that people read for a closing have to be the ones that the search goes by.
import test_tabs { BrowserTab, css }
import server/scenarios { wait }
import ./main { play }
import ./town { OnePantry, only_grace }
import ./visitors_dates { texts_at }

with scenarios, test_tabs

fn add_closing(tab: BrowserTab, first: Str, last: Str) {
  tab.click("Add a closing")
  tab.type("First date closed", first)
  tab.type("Last date closed", last)
  tab.click("Add the special date")
  wait(1s)
}

test "a closing that runs into another year gives both years" {
  play(() => {
    OnePantry { ann, grace, .. } = only_grace()
    sheet = ann.open_tab("/pantries/{grace}")
    add_closing(sheet, "2026-03-25", "2027-03-26")
    expect sheet.texts(css(".special-dates li > span")) == ["Closed Mar 25, 2026 to Mar 26, 2027"]
    expect texts_at("/", ".closed-today") == ["Closed Mar 25, 2026 to Mar 26, 2027"]

    sheet.click("Remove Closed Mar 25, 2026 to Mar 26, 2027")
    wait(1s)
    add_closing(sheet, "2027-03-25", "2027-03-26")
    expect sheet.texts(css(".special-dates li > span")) == ["Closed Mar 25 to Mar 26"]
    expect texts_at("/", ".special-dates li") == ["Closed Mar 25 to Mar 26"]
  })
}
