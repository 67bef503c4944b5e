import json
import test_tabs { BrowserTab, open_tab }
import ../rules/helpers { ad, chapter, issue_of, newsprint, numbered_from }
import ../steps { choose_file, lineup, open_issue, totals }

with test_tabs

fn small_issue() -> Issue {
  issue_of([chapter("A", 5, pictures: [4]), ad("Soda")], [newsprint(12)])
}

test "a downloaded issue opens in another browser" {
  tab = open_issue(small_issue())
  tab.click("Issue menu")
  tab.click("Download as a file")
  file = tab.downloads()[0]
  expect file.name == "Test Weekly.json"
  other = open_tab("/", browser: "other")
  choose_file(other, file.body)
  expect lineup(other) == ["A 1–5", "Soda 6"] and totals(other) == totals(tab)
}

test "a file that breaks a rule is refused, and changes nothing" {
  (good, bad) = each(
    (`"pages":5`, `"pages":4`),
    (`"pages":12`, `"pages":10`),
    (`"id":2`, `"id":1`),
    (`"color_pages":0`, `"color_pages":9`),
    (`"reach":3`, `"reach":0`),
    (`"reach":3`, `"reach":6`),
    (`"first_page_number":1`, `"first_page_number":0`),
    (`"first_page_number":1`, `"first_page_number":1000`),
    (`"first_page_number":1`, `"first_page_number":2.5`),
    (`"items"`, `"something_else"`),
  )
  tab = open_tab("/")
  choose_file(tab, json.encode(small_issue()).replace(good, bad))
  expect tab.is_visible("That file isn't an issue that this page can read.")
    and tab.is_disabled("Undo")
}

test "a new issue asks first, keeps the bundles, and can be undone" {
  tab = open_issue(small_issue())
  tab.click("Issue menu")
  tab.click("Start a new issue")
  tab.click("Cancel")
  expect lineup(tab).size == 2
  tab.click("Issue menu")
  tab.click("Start a new issue")
  tab.click("Replace")
  expect tab.is_visible("Add a chapter to begin.")
    and totals(tab) == "12 pages printed: 0 filled, 12 empty"
  tab.click("Undo")
  expect lineup(tab).size == 2
}

test "the first page number comes from a file, and carries over to a new issue" {
  tab = open_tab("/")
  choose_file(tab, json.encode(numbered_from(999, small_issue())))
  for target in ["Issue menu", "Start a new issue", "Replace"] { tab.click(target) }
  saved = json.decode<Issue>(tab.stored(:unsent, "issue") else "")
  expect saved.items.is_empty() and saved.first_page_number == 999
}
