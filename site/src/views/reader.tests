import test_tabs { BrowserTab, css, open_tab, wait }
import ../rules/bundle { BundleSize }
import ../rules/helpers { chapter, issue_of, newsprint }
import ../steps { open_issue, open_one_chapter, open_pages, save_in_another_tab }

with test_tabs

test "the left arrow goes forward, and neither arrow goes past a cover" {
  tab = open_one_chapter()
  tab.click("Leaf through")
  tab.press("right")
  expect open_pages(tab) == ["1"]
  tab.press("left")
  expect open_pages(tab) == ["2", "3"]
  expect tab.bounding_box(css("figcaption b", text: "2")).x
    > tab.bounding_box(css("figcaption b", text: "3")).x
  tab.click("Next")
  tab.press("left")
  expect open_pages(tab) == ["4"]
  tab.press("right")
  expect open_pages(tab) == ["2", "3"]
}

test "the halves of a split picture are a turn apart" {
  tab = open_tab("/")
  tab.click(css("#page-43"))
  expect open_pages(tab) == ["42", "43"]
  tab.click("Next picture")
  expect tab.texts(css("figcaption span"))
    == ["Last Serve!, page 7", "Last Serve!, page 8, split picture"]
  tab.click("Next")
  expect tab.texts(css("figcaption span"))
    == ["Last Serve!, page 9, split picture", "Last Serve!, page 10"]
  tab.press("escape")
  expect open_pages(tab).is_empty()
}

// Opens the reader at a page of 12, and then has another tab change how many there are.
fn read_while_resized(number: Int, pages: BundleSize) -> BrowserTab {
  tab = open_issue(issue_of([chapter("A", 3)], [newsprint(12)]))
  tab.click(css("#page-{number}"))
  save_in_another_tab(tab, issue_of([chapter("A", 3)], [newsprint(pages)]))
  tab
}

test "if another tab takes away the pages that are open, the reader shows the last one" {
  expect open_pages(read_while_resized(12, 4)) == ["4"]
}

test "whatever size the magazine becomes, the reader can still turn to both ends" {
  set_time_limit(120s)
  pages = each(4, 8, 16)
  tab = read_while_resized(each(6, 12), pages)
  for _ in 0..8 { tab.press("left") }
  expect open_pages(tab) == ["{pages}"]
  for _ in 0..pages / 2 { tab.press("right") }
  expect open_pages(tab) == ["1"]
}
