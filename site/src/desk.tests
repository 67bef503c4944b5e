import json
import test_tabs { BrowserTab, css, open_tab, role, wait }
import ./rules/helpers { ad, chapter, issue_of, newsprint }
import ./steps {
  download, enter_first_page, move, on_page, open_issue, open_one_chapter, rename,
  save_in_another_tab, save_text_in_another_tab, saved_issue, saved_text, start_new_issue, verdict,
}

with test_tabs

fn says_unsaved(tab: BrowserTab) -> Bool {
  tab.count(role(:alert), showing: "couldn't be saved") > 0
}

test "a move can be undone and redone, by button or by key" {
  tab = open_tab("/")
  expect tab.is_disabled("Undo")
  move(tab, "G-Pen Ink", 2)
  tab.click("Undo")
  expect on_page(tab, 30) == "G-Pen Ink, page 1" and tab.is_disabled("Undo")
  tab.press("control+shift+z")
  expect on_page(tab, 68) == "G-Pen Ink, page 1" and tab.is_disabled("Redo")
  tab.press("control+z")
  expect on_page(tab, 30) == "G-Pen Ink, page 1"
}

test "changes outlast a reload" {
  tab = open_tab("/")
  rename(tab, "週刊コメット 8号")
  move(tab, "G-Pen Ink", 2)
  tab.reload()
  expect tab.value("Issue name") == "週刊コメット 8号" and on_page(tab, 68) == "G-Pen Ink, page 1"
}

test "Undo can't erase what another tab has done" {
  (first, second) = (open_tab("/"), open_tab("/"))
  rename(first, "Mine")
  expect not first.is_disabled("Undo")
  rename(second, "Yours")
  wait(1s)
  expect first.value("Issue name") == "Yours" and first.is_disabled("Undo")
}

test "a saved issue that's damaged is reported" {
  tab = open_tab("/")
  expect tab.count(css("header .alert")) == 0
  save_text_in_another_tab(tab, "\{")
  tab.reload()
  expect tab.count(css("header .alert")) == 1 and verdict(tab) == "4 problems"
}

test "the last 200 changes can be undone and redone, one at a time, and no more" {
  set_time_limit(4m)
  tab = open_one_chapter()
  for number in 1..=201 { rename(tab, "{number}") }

  for number in reverse 1..201 {
    tab.click("Undo")
    expect tab.value("Issue name") == "{number}"
  }

  expect tab.is_disabled("Undo")
  for number in 2..=201 {
    tab.click("Redo")
    expect tab.value("Issue name") == "{number}"
  }

  expect tab.is_disabled("Redo")
}

test "an edit that changes nothing isn't a step, and one that does ends Redo" {
  tab = open_one_chapter()
  rename(tab, "First")
  tab.click("Undo")
  tab.click("Edit A")
  tab.click("Save")
  expect tab.is_disabled("Undo") and tab.is_enabled("Redo")
  rename(tab, "Second")
  expect tab.is_enabled("Undo") and tab.is_disabled("Redo")
}

test "what's undone or redone is saved too" {
  tab = open_one_chapter()
  rename(tab, "Changed")
  tab.click("Undo")
  expect open_tab("/").value("Issue name") == "Test Weekly"
  tab.click("Redo")
  expect open_tab("/").value("Issue name") == "Changed"
}

test "with the storage full, the page says so, and the work can still be undone and downloaded" {
  tab = open_one_chapter()
  tab.set_storage_full(true)
  rename(tab, "First")
  rename(tab, "Second")
  tab.click("Undo")
  wait(10m)
  expect says_unsaved(tab) and tab.value("Issue name") == "First"
  expect json.decode<Issue>(download(tab).utf8_lossy()).name == "First"

  // What was saved before is unharmed.
  tab.reload()
  expect tab.value("Issue name") == "Test Weekly"
}

test "the warning can't be dismissed, and goes once there's room and a change saves everything" {
  tab = open_one_chapter()
  tab.set_storage_full(true)
  tab.click(role(:tab, "Bundles"))
  tab.click("Add color paper")
  expect says_unsaved(tab) and tab.count(css("[role=alert] button")) == 0
  rename(tab, "No room")
  expect says_unsaved(tab)

  tab.set_storage_full(false)
  rename(tab, "Room")
  expect not says_unsaved(tab)
  tab.reload()
  expect tab.value("Issue name") == "Room" and tab.count(css(".page")) == 8
}

fn their_issue() -> Issue { issue_of([chapter("Theirs", 7)], [newsprint(8)]) }

test "a tab that missed another's save doesn't erase it" {
  tab = open_one_chapter()
  save_in_another_tab(tab, their_issue(), is_heard: false)
  rename(tab, "Mine")
  expect steps.lineup(open_tab("/")) == ["Theirs 1–7"]
}

test "a tab that couldn't save doesn't erase what another has saved since" {
  tab = open_one_chapter()
  tab.set_storage_full(true)
  rename(tab, "Mine")
  tab.set_storage_full(false)
  rename(open_tab("/"), "Theirs")
  wait(1s)
  rename(tab, "Mine again")
  expect open_tab("/").value("Issue name") == "Theirs"
  expect says_unsaved(tab) and tab.value("Issue name") == "Mine again"
}

type Edit =
  | rename
  | add
  | update
  | remove
  | propose
  | pin
  | bundle
  | number
  | new_issue
  | undo
  | redo

fn make(tab: BrowserTab, one: Edit) {
  clicks: List<Text> = match one {
    :rename => return rename(tab, "Mine")
    :add => ["Add", "Empty pages", "Save"]
    :update => ["Edit A", "1–2", "Save"]
    :remove => ["Edit A", "Remove"]
    :propose => ["Move the ads"]
    :pin => ["Pin Soda"]
    :bundle => [role(:tab, "Bundles"), "Remove bundle 1"]
    :number => return enter_first_page(tab, "3")
    :new_issue => return start_new_issue(tab)
    :undo => ["Undo"]
    :redo => ["Redo"]
  }

  for target in clicks { tab.click(target) }
}

test "whatever the edit, a tab that's out of date saves nothing, catches up, and says so" {
  set_time_limit(120s)
  one = each(Edit.all)
  expect_refused(tab => make(tab, one))
}

// A drag needs Chromium, which would make the test above slow.
test "so does a tab that's out of date when a row is dragged" {
  expect_refused(tab => move(tab, "A", 1))
}

fn expect_refused(make_edit: fn(BrowserTab)) {
  tab = open_issue(issue_of([chapter("A", 2, pictures: [1]), ad("Soda")], [newsprint(4)]))
  rename(tab, "First")
  rename(tab, "Second")
  tab.click("Undo")
  save_in_another_tab(tab, their_issue(), is_heard: false)
  theirs = saved_text(tab)

  make_edit(tab)
  expect saved_text(tab) == theirs
  expect tab.has_text(css("body"), "Another tab has changed")
  expect not tab.has_text(css("body"), "Removed A")
  if tab.is_visible("Cancel") { tab.click("Cancel") }
  expect steps.lineup(tab) == ["Theirs 1–7"] and tab.is_disabled("Undo") and tab.is_disabled("Redo")
  expect tab.value("Issue name") == "Test Weekly"
}

test "if the saved issue is damaged or cleared, even unnoticed, the page can still save" {
  set_time_limit(120s)
  saved: Text? = if each(true, false) { "\{" } else { none }
  tab = open_one_chapter()
  save_text_in_another_tab(tab, saved, is_heard: each(true, false))
  rename(tab, "First")
  rename(tab, "Second")
  expect saved_issue(tab).name == "Second"
  expect tab.stored(:unsent, "issue.unread") == saved
}

test "whatever the edit, it's saved in the storage that outlasts a crash, and nowhere else" {
  set_time_limit(120s)
  tab = open_issue(issue_of([chapter("A", 2, pictures: [1]), ad("Soda")], [newsprint(4)]))
  rename(tab, "First")
  rename(tab, "Second")
  tab.click("Undo")
  before = saved_text(tab)

  make(tab, each(Edit.all))
  expect download(tab).utf8() == saved_text(tab)
  expect saved_text(tab) != before
  expect tab.stored_keys(:local).is_empty() and tab.stored_keys(:session).is_empty()
}
