// What people do and read in a scene's tabs.
import test_tabs { BrowserTab, css, open_tab }

pub fn sign_in_by_form(tab: BrowserTab, name: Str, password: Str) {
  tab.type("Email", "{name}@example.com")
  tab.type("Password", password)
  tab.click("Sign in")
}

// Opens that address as a visitor, and returns the text of each element that matches.
pub fn texts_at(address: Str, selector: Str) -> List<Text> {
  tab = open_tab(address, browser: "visitor")
  texts = tab.texts(css(selector))
  tab.close()
  texts
}

// Each line is a listing's name and what it says about its door.
pub fn doors_at(address: Str) -> List<Text> {
  texts_at(address, ".listing h3, .door").chunks(2).map(it => it.join(": "))
}

// The call list's headings, each followed by its pantries.
pub fn outline(tab: BrowserTab) -> Text { tab.texts(css("h2, .who a")).join(", ") }

// Fills in the call sheet's form for a closing, and doesn't send it. The dates have their years.
pub fn enter_closing(sheet: BrowserTab, first: Str, last: Str) {
  sheet.click("Add a closing")
  sheet.type("First date closed", first)
  sheet.type("Last date closed", last)
}

pub fn special_dates_on(sheet: BrowserTab) -> List<Text> {
  sheet.texts(css(".special-dates li > span"))
}
