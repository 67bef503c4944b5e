// A page has the same number wherever it's named.
import json
import test_tabs { BrowserTab, css, open_tab, role, wait }
import ./rules/helpers { ad, chapter, issue_of, newsprint, numbered_from, one_swap_issue }
import ./rules/issue { Issue }
import ./steps {
  carry, enter_first_page, find_swaps, lineup, on_page, open_issue, open_pages, save_in_another_tab,
  totals, verdict,
}

with test_tabs

// A's picture is split until X goes to the front.
fn one_move_issue() -> Issue {
  issue_of([chapter("A", 4, pictures: [1]), ad("X"), chapter("B", 3)], [newsprint(8)])
}

fn explanations(tab: BrowserTab) -> List<Text> { tab.texts(css(".problem .detail")) }

fn contents(tab: BrowserTab) -> List<Text> {
  tab.click(role(:tab, "Contents"))
  tab.texts(css(".contents-tab li :is(.page-number, .title)"))
}

test "the sample is renumbered everywhere, in one step of undo" {
  set_time_limit(120s)
  tab = open_tab("/")
  enter_first_page(tab, "3")
  bundles = tab.texts(css(".bundle small"))
  expect bundles.first() == "3–10" and bundles.last() == "371–410"
  expect lineup(tab).has("Thunder Ronin 7–31")
    and totals(tab) == "408 pages printed: 408 filled, 0 empty"
  tab.click("Edit Thunder Ronin")
  expect tab.texts(css(".pairs [aria-pressed=true]")) == ["2–3", "20–21"]
  tab.click("Cancel")
  tab.click(role(:tab, "Pages"))
  expect tab.texts(css(".folio")) == List.filled_by(408, index => "{index + 3}")

  shown = contents(tab)
  expect shown[2..4] == ["7", "Thunder Ronin"]
    and shown[shown.size - 2..] == ["407", "Contents & Next Week"]
  tab.click("Copy as text")
  copied = tab.copied() else panic("nothing was copied")
  expect copied.contains("\n7\tThunder Ronin\t")
    and copied.contains("\n407\tContents & Next Week\t")
  tab.set_printing(true)
  expect tab.texts(css(".printout li :is(.page-number, .title)")) == shown
  tab.set_printing(false)

  tab.click("Undo")
  expect lineup(tab).has("Thunder Ronin 5–29") and tab.is_disabled("Undo")
}

test "a problem, its proposal and the reader use the printer's numbers" {
  tab = open_issue(numbered_from(101, one_move_issue()))
  expect explanations(tab) == ["Split picture. Pages 101 and 102 are back to back, not facing."]
  expect tab.texts(css(".move > *")) == ["X", "From page 105 to 101, at the front"]
  tab.click("Preview")
  expect on_page(tab, 101) == "X, page 1"
  expect tab.texts(css(".page:has(.move-number) .folio")) == ["101"]
  tab.click("Move the ads")
  expect lineup(tab) == ["X 101", "A 102–105", "B 106–108"]
    and tab.texts(css(".stamp")) == ["Passed"]
  tab.click("Page 105: A, page 4")
  expect open_pages(tab) == ["104", "105"]
}

test "a swap plan and its preview use them" {
  tab = open_issue(numbered_from(3, one_swap_issue()))
  expect explanations(tab) == ["Wrong paper. Color falls on newsprint on page 7."]
  _ = find_swaps(tab)
  expect tab.texts(css(".swaps .move > *"))
    == ["B", "From page 7 to 11, swapped with C", "C", "From page 11 to 7, swapped with B"]
  tab.click("Preview the swaps")
  expect on_page(tab, 11) == "B, page 1" and on_page(tab, 7) == "C, page 1"
  enter_first_page(tab, "5")
  tab.click(role(:tab, "Pages"))
  expect tab.count(css(".swaps .move")) == 0 and on_page(tab, 9) == "B, page 1, wrong paper"
}

test "numbers past 999 have no commas, and counts of pages don't change" {
  tab = open_issue(numbered_from(999, issue_of([chapter("A", 5)], [newsprint(8)])))
  expect lineup(tab) == ["A 999–1003"] and verdict(tab) == "3 pages still empty"
  expect totals(tab) == "8 pages printed: 5 filled, 3 empty"
  expect tab.texts(css("#empty-pages")) == ["Nothing is printed on pages 1004–1006."]
  expect tab.texts(css(".folio")) == List.filled_by(8, index => "{999 + index}")
  expect tab.texts(css(".cover")) == ["cover", "cover"]
  expect tab.is_visible("Bundle 1: White newsprint, pages 999–1006")
  expect tab.is_enabled(css(".order-row .pages")) and not tab.is_visible("doesn't fit")

  tab.click("Edit A")
  tab.type("Page count", "10")
  for target in ["Save", "Add", "Chapter"] { tab.click(target) }
  tab.type("Title", "B")
  tab.type("Page count", "1")
  tab.click("Save")
  expect tab.texts(css("#too-long strong")) == ["3 pages too long."]
    and tab.is_visible("doesn't fit")
  expect contents(tab) == ["999", "A", "—", "B"]
}

test "the first page is on the left even if its number is even" {
  tab = open_issue(numbered_from(2, one_move_issue()))
  expect explanations(tab) == ["Split picture. Pages 2 and 3 are back to back, not facing."]
  tab.click("Leaf through")
  expect tab.texts(css(".book figure:last-child b")) == ["2"] and open_pages(tab) == ["2"]
  tab.click("Next")
  expect open_pages(tab) == ["3", "4"]
}

test "a row that's being carried is numbered the same in the lineup and the plan" {
  tab = open_issue(numbered_from(50, one_move_issue()))
  carry(tab, "X", -1)
  expect lineup(tab).has("X 50") and on_page(tab, 50) == "X, page 1"
}

test "a link to a page still scrolls to that page" {
  items = List.filled_by(5, at => chapter("C{at}", 120))
  tab = open_issue(numbered_from(301, issue_of(items, List.filled(10, newsprint(64)))))
  tab.resize(1200, 500)
  tab.click("541–660")
  wait(1s)
  expect 0.0 < tab.bounding_box("Page 541: C2, page 1").y < 450.0
}

test "if another tab renumbers the issue, the reader stays on the same pages" {
  tab = open_issue(one_move_issue())
  tab.click("Page 5: X, page 1")
  save_in_another_tab(tab, numbered_from(20, one_move_issue()))
  expect open_pages(tab) == ["23", "24"]
}
