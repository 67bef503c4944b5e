import test_tabs { BrowserTab, css, open_tab }
import ../rules/helpers { chapter, issue_of, newsprint }
import ../steps { open_issue }

with test_tabs

fn open_pages(tab: BrowserTab) -> List<Text> { tab.texts(css("figcaption b")) }

test "the left arrow goes forward, and neither arrow goes past a cover" {
  tab = open_issue(issue_of([chapter("A", 3)], [newsprint(4)]))
  tab.click("Leaf through")
  tab.press("right")
  expect open_pages(tab) == ["1"]
  tab.press("left")
  expect open_pages(tab) == ["2", "3"]
  expect tab.bounding_box(css("figcaption b", text: "2")).x
    > tab.bounding_box(css("figcaption b", text: "3")).x
  tab.click("Next")
  tab.press("left")
  expect open_pages(tab) == ["4"]
  tab.press("right")
  expect open_pages(tab) == ["2", "3"]
}

test "the halves of a split picture are a turn apart" {
  tab = open_tab("/")
  tab.click(css("#page-43"))
  expect open_pages(tab) == ["42", "43"]
  tab.click("Next picture")
  expect tab.texts(css("figcaption span"))
    == ["Last Serve!, page 7", "Last Serve!, page 8, split picture"]
  tab.click("Next")
  expect tab.texts(css("figcaption span"))
    == ["Last Serve!, page 9, split picture", "Last Serve!, page 10"]
  tab.press("escape")
  expect open_pages(tab).is_empty()
}
