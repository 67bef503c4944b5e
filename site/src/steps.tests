// Steps and questions that the page tests share.
import json
import test_tabs { BrowserTab, css, open_blank_tab, role }
import ./rules/issue { Issue }

// Opens the page with this issue saved in place of the sample. A test can only write to `:unsent`
// once the page is open, so the issue starts out as an earlier version's, to save drawing the
// sample.
pub fn open_issue(issue: Issue) -> BrowserTab {
  tab = open_blank_tab()
  tab.store(:local, "issue", json.encode(issue))
  tab.visit("/")
  tab.store(:unsent, "issue", json.encode(issue))
  tab.store(:local, "issue", none)
  tab
}

pub fn rename(tab: BrowserTab, name: Str) {
  tab.type("Issue name", name)
  tab.press("enter")
}

pub fn choose_file(tab: BrowserTab, bytes: [u8]) {
  tab.add_file("issue.json", "application/json", bytes)
  tab.type("Open a file", "issue.json")
}

pub fn download(tab: BrowserTab) -> List<u8> {
  tab.click("Issue menu")
  tab.click("Download as a file")
  (tab.downloads().last() else panic("nothing was downloaded")).body
}

pub fn enter_first_page(tab: BrowserTab, typed: Str) {
  tab.click(role(:tab, "Bundles"))
  tab.type("First page number", typed)
  tab.press("enter")
}

// Pins or unpins a chapter in its form.
pub fn toggle_pin(tab: BrowserTab, title: Str) {
  tab.click("Edit {title}")
  tab.click("Pinned, so that no swap or hint moves it")
  tab.click("Save")
}

// The titles that the lineup marks as pinned.
pub fn pinned_titles(tab: BrowserTab) -> List<Text> {
  tab.texts(css(".order-row:has(.pinned) .title"))
}

// Lifts a row by its handle, and carries it some places down, or up if that's negative.
pub fn carry(tab: BrowserTab, name: Str, places: Int) {
  tab.press_in("Move {name}", "enter")
  for _ in 0..places.abs() {
    tab.press(if places < 0 { "up" } else { "down" })
  }
}

pub fn move(tab: BrowserTab, name: Str, places: Int) {
  carry(tab, name, places)
  tab.press("enter")
}

// Each row of the lineup, as in "Thunder Ronin 5–29".
pub fn lineup(tab: BrowserTab) -> List<Text> {
  (titles, pages) = (tab.texts(css(".order-row .title")), tab.texts(css(".order-row .pages")))
  List.filled_by(titles.size, at => "{titles[at]} {pages[at]}")
}

// What the plan says is on a page.
pub fn on_page(tab: BrowserTab, number: Int) -> Text? {
  label = try tab.attribute(css(".page[aria-label^='Page {number}:']"), "aria-label")
  label.strip_prefix("Page {number}: ")
}

// The numbers of the pages that the reader shows.
pub fn open_pages(tab: BrowserTab) -> List<Text> { tab.texts(css("figcaption b")) }

pub fn verdict(tab: BrowserTab) -> Text { tab.texts(css("#verdict")).join("") }

pub fn totals(tab: BrowserTab) -> Text { tab.texts(css("#totals")).join("") }
