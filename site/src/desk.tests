import test_tabs { css, open_tab, wait }
import ./steps { move, on_page, verdict }

with test_tabs

test "a move can be undone and redone, by button or by key" {
  tab = open_tab("/")
  expect tab.is_disabled("Undo")
  move(tab, "G-Pen Ink", 2)
  tab.click("Undo")
  expect on_page(tab, 30) == "G-Pen Ink, page 1" and tab.is_disabled("Undo")
  tab.press("control+shift+z")
  expect on_page(tab, 68) == "G-Pen Ink, page 1" and tab.is_disabled("Redo")
  tab.press("control+z")
  expect on_page(tab, 30) == "G-Pen Ink, page 1"
}

test "changes outlast a reload" {
  tab = open_tab("/")
  tab.type("Issue name", "週刊コメット 8号")
  tab.press("enter")
  move(tab, "G-Pen Ink", 2)
  tab.reload()
  expect tab.value("Issue name") == "週刊コメット 8号" and on_page(tab, 68) == "G-Pen Ink, page 1"
}

test "Undo can't erase what another tab has done" {
  (first, second) = (open_tab("/"), open_tab("/"))
  first.type("Issue name", "Mine")
  first.press("enter")
  expect not first.is_disabled("Undo")
  second.type("Issue name", "Yours")
  second.press("enter")
  wait(1s)
  expect first.value("Issue name") == "Yours" and first.is_disabled("Undo")
}

test "a saved issue that's damaged is reported" {
  tab = open_tab("/")
  expect tab.count(css("header .alert")) == 0
  tab.store(:local, "issue", "\{")
  tab.reload()
  expect tab.count(css("header .alert")) == 1 and verdict(tab) == "4 problems"
}
