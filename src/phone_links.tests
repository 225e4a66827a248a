// What happens when a visitor or a volunteer taps a pantry's phone number.
import test_tabs { BrowserTab, css, open_tab }
import server/scenarios { wait }
import ./main { play }
import ./town { OnePantry, only_grace }

with scenarios, test_tabs

const numbers: List<(Text, Text?)> = [
  ("(312) 555-0110 ext. 4", "tel:3125550110"),
  ("312.555.0142, X12", "tel:3125550142"),
  ("1-800-555-0142", "tel:18005550142"),
  ("211", "tel:211"),
  ("+44 (0)20 7946 0958", "tel:+442079460958"),
  ("312-555-0142 9am-5pm", none),
  ("1-800-555-FOOD", none),
  ("211 (24 hours)", none),
  ("211 / 312-555-0142", none),
  ("1•800•555•0142", none),
  ("312-555-0142 / 312-555-0199", none),
  ("555-0142 555-0199", none),
]

fn phone_link(tab: BrowserTab) -> Text? {
  link = css(".line-phone a, .dialer a")
  if tab.count(link) == 0 { none } else { tab.attribute(link, "href") }
}

fn enter_phone(sheet: BrowserTab, phone: Str) {
  sheet.click("Change the phone number")
  sheet.type("New phone number", phone)
  sheet.click("Save and confirm")
  wait(3s)
}

test "a phone number is shown as it was typed, and is only a link if it's one plain number" {
  play(() => {
    OnePantry { ann, grace, .. } = only_grace()
    (sheet, listing) = (ann.open_tab("/pantries/{grace}"), open_tab("/", browser: "visitor"))
    for (typed, link) in numbers {
      enter_phone(sheet, typed)
      expect sheet.texts(css(".number")) == [typed] and listing.is_visible(typed)
      expect (phone_link(sheet), phone_link(listing)) == (link, link)
    }

    enter_phone(sheet, "ask at the church")
    expect sheet.is_visible("Enter a phone number, such as 555-0142.")
  })
}
