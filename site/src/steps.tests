// Steps and questions that the page tests share.
import json
import test_tabs { BrowserTab, TabStorageArea, css, open_blank_tab, role, wait }
import ./rules/helpers { chapter, issue_of, newsprint }
import ./rules/issue { Issue }

// Opens the page in a browser where an earlier version saved this.
pub fn open_after_upgrade(text: Str) -> BrowserTab {
  tab = open_blank_tab()
  tab.store(:local, "issue", text)
  tab.visit("/")
  tab
}

// Opens the page with this issue saved in place of the sample. A test can only write to `:unsent`
// once the page is open, so the issue starts out as an earlier version's, to save drawing the
// sample.
pub fn open_issue(issue: Issue) -> BrowserTab {
  tab = open_after_upgrade(json.encode(issue))
  tab.store(:unsent, "issue", json.encode(issue))
  tab.store(:local, "issue", none)
  tab
}

// For a test that needs some issue, and doesn't mind which.
pub fn open_one_chapter() -> BrowserTab { open_issue(issue_of([chapter("A", 3)], [newsprint(4)])) }

// With `is_heard` false, this tab misses the save, as one that's frozen does.
pub fn save_in_another_tab(tab: BrowserTab, issue: Issue, is_heard: Bool = true) {
  save_text_in_another_tab(tab, json.encode(issue), is_heard: is_heard)
}

// The text may be damaged, and none clears it. An earlier version's tab saves to `:local`.
pub fn save_text_in_another_tab(
  tab: BrowserTab,
  text: Str?,
  area: TabStorageArea = :unsent,
  is_heard: Bool = true,
) {
  tab.store(area, "issue", text, is_heard: is_heard)
  wait(1s)
}

pub fn saved_text(tab: BrowserTab) -> Text? { tab.stored(:unsent, "issue") }

pub fn saved_issue(tab: BrowserTab) -> Issue { json.decode<Issue>(saved_text(tab) else "") }

pub fn rename(tab: BrowserTab, name: Str) {
  tab.type("Issue name", name)
  tab.press("enter")
}

pub fn choose_file(tab: BrowserTab, bytes: [u8]) {
  tab.add_file("issue.json", "application/json", bytes)
  tab.type("Open a file", "issue.json")
}

pub fn choose_from_menu(tab: BrowserTab, entry: Str) {
  tab.click("Issue menu")
  tab.click(entry)
}

pub fn download(tab: BrowserTab) -> List<u8> {
  choose_from_menu(tab, "Download as a file")
  (tab.downloads().last() else panic("nothing was downloaded")).body
}

// `answer` is the button to press when the page asks whether to replace the issue.
pub fn start_new_issue(tab: BrowserTab, answer: Str = "Replace") {
  choose_from_menu(tab, "Start a new issue")
  tab.click(answer)
}

pub fn load_sample(tab: BrowserTab) {
  choose_from_menu(tab, "Load the sample")
  tab.click("Replace")
}

pub fn enter_first_page(tab: BrowserTab, typed: Str) {
  tab.click(role(:tab, "Bundles"))
  tab.type("First page number", typed)
  tab.press("enter")
}

// Pins or unpins a chapter or an advertisement in its form.
pub fn toggle_pin(tab: BrowserTab, title: Str) {
  tab.click("Edit {title}")
  advice = if tab.value("Kind") == "ad" { "proposal" } else { "swap or hint" }
  tab.click("Pinned, so that no {advice} moves it")
  tab.click("Save")
}

pub fn swap_status(tab: BrowserTab) -> Text { tab.texts(css("#swap-status")).join("") }

// Asks for swaps, and gives the heading of the answer.
pub fn find_swaps(tab: BrowserTab) -> Text {
  tab.click("Find chapter swaps")
  wait(1s)
  swap_status(tab)
}

// The titles that the lineup marks as pinned.
pub fn pinned_titles(tab: BrowserTab) -> List<Text> {
  tab.texts(css(".order-row:has(.pinned) .title"))
}

// Lifts a row by its handle, and carries it some places down, or up if that's negative.
pub fn carry(tab: BrowserTab, name: Str, places: Int) {
  tab.press_in("Move {name}", "enter")
  for _ in 0..places.abs() {
    tab.press(if places < 0 { "up" } else { "down" })
  }
}

pub fn move(tab: BrowserTab, name: Str, places: Int) {
  carry(tab, name, places)
  tab.press("enter")
}

// Each row of the lineup, as in "Thunder Ronin 5–29".
pub fn lineup(tab: BrowserTab) -> List<Text> {
  (titles, pages) = (tab.texts(css(".order-row .title")), tab.texts(css(".order-row .pages")))
  List.filled_by(titles.size, at => "{titles[at]} {pages[at]}")
}

// What the plan says is on a page.
pub fn on_page(tab: BrowserTab, number: Int) -> Text? {
  label = try tab.attribute(css(".page[aria-label^='Page {number}:']"), "aria-label")
  label.strip_prefix("Page {number}: ")
}

// The numbers of the pages that the reader shows.
pub fn open_pages(tab: BrowserTab) -> List<Text> { tab.texts(css("figcaption b")) }

pub fn verdict(tab: BrowserTab) -> Text { tab.texts(css("#verdict")).join("") }

pub fn totals(tab: BrowserTab) -> Text { tab.texts(css("#totals")).join("") }
