import test_tabs { BrowserTab, css }
import ../rules/helpers { ad, chapter, color_paper, issue_of, newsprint }
import ../steps { open_issue }

with test_tabs

// A is on pages 4 to 6, and only the first of its two color pages is on color paper.
fn open_plan() -> BrowserTab {
  open_issue(issue_of([ad("Soda", 3), chapter("A", 3, color: 2)], [color_paper(4), newsprint(4)]))
}

fn right_edge(tab: BrowserTab, selector: Str) -> F64 {
  box = tab.bounding_box(css(selector))
  box.x + box.width
}

test "a page is drawn in color only if it will print in color" {
  tab = open_plan()
  expect tab.texts(css(".page:has([data-paper=color]) .folio")) == ["1", "2", "3", "4"]
  expect tab.texts(css(".page:has(.in-color) .folio")) == ["4"]
  expect tab.texts(css(".page:has(.faulty) .folio")) == ["5"]
  expect tab.texts(css(".page:has([data-art=empty]) .folio")) == ["7", "8"]
}

test "the labels of a chapter and of a bundle start at their first pages" {
  tab = open_plan()
  expect tab.texts(css(".plan bdi")) == ["A", "Bundle 1", "Bundle 2"]
  chapter_start = right_edge(tab, ".item-run[data-kind=chapter]")
  bundle_start = right_edge(tab, ".bundle-run.starts[data-paper=white]")
  expect (chapter_start - right_edge(tab, "#page-4")).abs() < 5.0
  expect (bundle_start - right_edge(tab, "#page-5")).abs() < 5.0
}

test "an issue with no bundles says what to do" {
  tab = open_issue(issue_of([chapter("A", 3)], []))
  expect tab.is_visible("There are no pages yet. Add a bundle to print on.")
  expect tab.is_disabled("Leaf through")
}
