import test_tabs { BrowserTab, css, open_tab }
import ../rules/helpers { ad, chapter, color_paper, issue_of, newsprint }
import ../steps { lineup, on_page, open_issue, verdict }

with test_tabs

// B's picture is on pages 3 and 4. Either advertisement would push it to 4 and 5.
fn open_split_issue() -> BrowserTab {
  open_issue(
    issue_of(
      [chapter("A", 2), chapter("B", 3, pictures: [1]), ad("Soda"), chapter("C", 1), ad("Gum")],
      [newsprint(8)],
    )
  )
}

test "the sample's proposal fixes everything, moves no chapter, and is one step to undo" {
  tab = open_tab("/")
  chapters = tab.texts(css(".order-row[data-kind=chapter] .title"))
  expect tab.is_visible("Move 2 ads to fix everything")
  tab.click("Move the ads")
  expect verdict(tab) == "No problems" and tab.count(css(".plan .faulty, .advice")) == 0
  expect tab.texts(css(".stamp")) == ["Passed"]
  expect tab.texts(css(".order-row[data-kind=chapter] .title")) == chapters
  tab.click("Undo")
  expect verdict(tab) == "4 problems"
}

test "an advertisement lands where the proposal says" {
  tab = open_split_issue()
  expect tab.texts(css(".move > *")) == ["Soda", "From page 6 to 3, after A"]
  expect tab.texts(css("#page-6 .move-number")) == ["1"]
  tab.click("Move the ads")
  expect lineup(tab) == ["A 1–2", "Soda 3", "B 4–6", "C 7", "Gum 8"]
}

test "a preview changes only the plan, until it's kept" {
  tab = open_split_issue()
  tab.click("Preview")
  expect on_page(tab, 3) == "Soda, page 1"
    and verdict(tab) == "1 problem"
    and tab.is_disabled("Undo")
  tab.click("End preview")
  expect on_page(tab, 3) == "B, page 1, split picture"
  tab.click("Preview")
  tab.click("Keep it")
  expect verdict(tab) == "No problems"
  tab.click("Undo")
  expect on_page(tab, 3) == "B, page 1, split picture" and not tab.is_visible("Keep it")
}

test "pinning an advertisement brings another proposal, until none is left" {
  tab = open_split_issue()
  tab.click("Pin Soda")
  expect tab.texts(css(".move > *")) == ["Gum", "From page 8 to 3, after A"]
  tab.click("Pin Gum")
  expect tab.is_visible("No helpful ad moves found") and not tab.is_visible("Move the ads")
}

test "a proposal that fixes only some problems names what's left" {
  tab = open_issue(
    issue_of(
      [chapter("A", 2, pictures: [1]), ad("Soda"), chapter("B", 1, color: 1)],
      [newsprint(4)],
    )
  )
  expect tab.is_visible("Move 1 ad to fix 1 of 2")
  expect tab.texts(css(".move .note, #unfixed"))
    == ["From page 3 to 1, at the front", "Still wrong afterward: B."]
}

test "a picture isn't mended by pushing more of an opening onto newsprint" {
  items = [chapter("A", 8, color: 5, pictures: [7]), ad("X", 3)]
  tab = open_issue(issue_of(items, [color_paper(4), newsprint(8)]))
  expect verdict(tab) == "2 problems"
  expect tab.texts(css("#advice-title")) == ["No helpful ad moves found"]
}

test "a proposal may leave as many color pages on newsprint as there were" {
  tab = open_issue(issue_of([chapter("A", 7, color: 2, pictures: [5]), ad("X")], [newsprint(8)]))
  expect tab.texts(css("#advice-title")) == ["Move 1 ad to fix 1 of 2"]
  expect tab.texts(css(".move > *")) == ["X", "From page 8 to 1, at the front"]
}
