// What a pin holds against proposals, swap plans and hints.
import test_tabs { BrowserTab, css, wait }
import ./rules/helpers { ad, chapter, color_paper, issue_of, newsprint, pinned }
import ./rules/item { Item }
import ./steps { lineup, open_issue, toggle_pin }

with test_tabs

fn proposal(tab: BrowserTab) -> List<Text> { tab.texts(css("#advice-title, .move > *")) }

fn find_swaps(tab: BrowserTab) -> List<Text> {
  tab.click("Find chapter swaps")
  wait(1s)
  tab.texts(css("#swap-status"))
}

fn unpin_ad(tab: BrowserTab, title: Str) {
  tab.click("Edit {title}")
  tab.click("Pinned, so that no proposal moves it")
  tab.click("Save")
}

test "nothing is put after a pinned advertisement that closes the magazine" {
  items = [chapter("A", 4), ad("X", color: 1), chapter("B", 3), pinned(ad("P", 4))]
  tab = open_issue(issue_of(items, [newsprint(8), color_paper(4)]))
  expect proposal(tab) == ["No helpful ad moves found"]
  expect find_swaps(tab) == ["No helpful swaps found"]
  unpin_ad(tab, "P")
  expect tab.is_visible("Move 1 ad to fix everything")
}

test "nothing is put among the pinned advertisements that open the magazine" {
  items = [pinned(ad("P")), pinned(ad("Q", 3)), chapter("A", 7), ad("X", color: 1)]
  tab = open_issue(issue_of(items, [color_paper(4), newsprint(8)]))
  expect proposal(tab) == ["No helpful ad moves found"]
  unpin_ad(tab, "Q")
  expect proposal(tab) == ["Move 1 ad to fix everything", "X", "From page 12 to 2, after P"]
}

test "if the first place is pinned, the best of the other answers is proposed" {
  items = [
    pinned(ad("P", 4)),
    ad("X", color: 1),
    ad("Y"),
    chapter("A", 5),
    chapter("B", 5, pictures: [1]),
  ]
  tab = open_issue(issue_of(items, [color_paper(4), newsprint(8), color_paper(4)]))
  expect tab.is_visible("Move 2 ads to fix everything")
  tab.click("Move the ads")
  expect lineup(tab)[..3] == ["P 1–4", "A 5–9", "B 10–14"]
  expect lineup(tab)[3..] is ["X 15", "Y 16"] | ["Y 15", "X 16"]
}

test "an advertisement may pass a pinned one that's at neither end" {
  items = [chapter("A", 3), pinned(ad("P")), chapter("B", 3), ad("X", color: 1)]
  tab = open_issue(issue_of(items, [color_paper(4), newsprint(4)]))
  tab.click("Move the ads")
  expect lineup(tab) == ["A 1–3", "X 4", "P 5", "B 6–8"]
}

test "a swap plan leaves a pinned advertisement last" {
  items = [
    chapter("A", 3),
    ad("X", color: 1),
    chapter("B", 4),
    chapter("C", 4, color: 1),
    pinned(ad("P", 4)),
  ]
  tab = open_issue(issue_of(items, [color_paper(4), newsprint(8), color_paper(4)]))
  expect find_swaps(tab) == ["Swap 1 pair and move 1 ad to fix everything"]
  tab.click("Swap and move")
  expect lineup(tab) == ["X 1", "C 2–5", "B 6–9", "A 10–12", "P 13–16"]
}

test "no hint sends a chapter ahead of a pinned first advertisement" {
  items = [pinned(ad("P", 4)), chapter("A", 4), chapter("B", 4, color: 4)]
  tab = open_issue(issue_of(items, [color_paper(4), newsprint(8)]))
  expect tab.texts(css("#hint")).is_empty()
  unpin_ad(tab, "P")
  expect tab.is_visible("Move B there")
}

// Chapters A to F, of four pages each. B is pinned, and one has some color.
fn six_chapters(in_color: Str, color: Int) -> List<Item> {
  ["A", "B", "C", "D", "E", "F"].map(title => Item {
    ..chapter(title, 4, color: if title == in_color { color } else { 0 }),
    is_pinned: title == "B",
  })
}

test "no hint takes a chapter past a pinned one, though it may go beyond the reach" {
  var issue = issue_of(six_chapters("A", 1), [newsprint(20), color_paper(4)])
  issue.reach = 1
  tab = open_issue(issue)
  expect tab.texts(css("#hint")).is_empty()
  toggle_pin(tab, "B")
  expect tab.texts(css("#hint"))
    == ["Ads alone leave A on newsprint. If it went after F, everything could be fixed."]
}

test "if a pinned chapter is in the way, a hint takes the longer move" {
  tab = open_issue(issue_of(six_chapters("C", 4), [color_paper(4), newsprint(16), color_paper(4)]))
  expect tab.texts(css("#hint"))
    == ["Ads alone leave C on newsprint. If it went after F, everything could be fixed."]
  tab.click("Move C there")
  expect lineup(tab) == ["A 1–4", "B 5–8", "D 9–12", "E 13–16", "F 17–20", "C 21–24"]
}
