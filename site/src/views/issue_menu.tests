import json
import test_tabs { BrowserTab, open_tab }
import ../rules/helpers { chapter_and_ad, numbered_from }
import ../steps { choose_file, lineup, open_issue, saved_issue, start_new_issue, totals }

with test_tabs

test "a downloaded issue opens in another browser" {
  tab = open_issue(chapter_and_ad())
  file = steps.download(tab)
  expect tab.downloads()[0].name == "Test Weekly.json"
  other = open_tab("/", browser: "other")
  choose_file(other, file)
  expect lineup(other) == ["A 1–5", "Soda 6"] and totals(other) == totals(tab)
}

test "a file that breaks a rule is refused, and changes nothing" {
  (good, bad) = each(
    (`"pages":5`, `"pages":4`),
    (`"pages":12`, `"pages":10`),
    (`"id":2`, `"id":1`),
    (`"color_pages":0`, `"color_pages":9`),
    (`"reach":3`, `"reach":0`),
    (`"reach":3`, `"reach":6`),
    (`"first_page_number":1`, `"first_page_number":0`),
    (`"first_page_number":1`, `"first_page_number":1000`),
    (`"first_page_number":1`, `"first_page_number":2.5`),
    (`"items"`, `"something_else"`),
  )
  tab = open_tab("/")
  choose_file(tab, json.encode(chapter_and_ad()).replace(good, bad))
  expect tab.is_visible("That file isn't an issue that this page can read.")
    and tab.is_disabled("Undo")
}

test "a new issue asks first, keeps the bundles, and can be undone" {
  tab = open_issue(chapter_and_ad())
  start_new_issue(tab, answer: "Cancel")
  expect lineup(tab).size == 2
  start_new_issue(tab)
  expect tab.is_visible("Add a chapter to begin.")
    and totals(tab) == "12 pages printed: 0 filled, 12 empty"
  tab.click("Undo")
  expect lineup(tab).size == 2
}

test "the first page number comes from a file, and carries over to a new issue" {
  tab = open_tab("/")
  choose_file(tab, json.encode(numbered_from(999, chapter_and_ad())))
  start_new_issue(tab)
  saved = saved_issue(tab)
  expect saved.items.is_empty() and saved.first_page_number == 999
}
