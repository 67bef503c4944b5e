// What a pin holds against proposals, swap plans and hints.
import json
import test_tabs { BrowserTab, css, open_tab, wait }
import ./rules/helpers { ad, chapter, color_paper, issue_of, newsprint, pinned }
import ./rules/item { Item }
import ./steps { choose_file, find_swaps, lineup, open_issue, pinned_titles, toggle_pin, verdict }

with test_tabs

fn proposal(tab: BrowserTab) -> List<Text> { tab.texts(css("#advice-title, .move > *")) }

test "nothing is put after a pinned advertisement that closes the magazine" {
  items = [chapter("A", 4), ad("X", color: 1), chapter("B", 3), pinned(ad("P", 4))]
  tab = open_issue(issue_of(items, [newsprint(8), color_paper(4)]))
  expect proposal(tab) == ["No helpful ad moves found"]
  expect find_swaps(tab) == "No helpful swaps found"
  toggle_pin(tab, "P")
  expect tab.is_visible("Move 1 ad to fix everything")
}

test "nothing is put among the pinned advertisements that open the magazine" {
  items = [pinned(ad("P")), pinned(ad("Q", 3)), chapter("A", 7), ad("X", color: 1)]
  tab = open_issue(issue_of(items, [color_paper(4), newsprint(8)]))
  expect proposal(tab) == ["No helpful ad moves found"]
  toggle_pin(tab, "Q")
  expect proposal(tab) == ["Move 1 ad to fix everything", "X", "From page 12 to 2, after P"]
}

test "if the first place is pinned, the best of the other answers is proposed" {
  items = [
    pinned(ad("P", 4)),
    ad("X", color: 1),
    ad("Y"),
    chapter("A", 5),
    chapter("B", 5, pictures: [1]),
  ]
  tab = open_issue(issue_of(items, [color_paper(4), newsprint(8), color_paper(4)]))
  expect tab.is_visible("Move 2 ads to fix everything")
  tab.click("Move the ads")
  expect lineup(tab)[..3] == ["P 1–4", "A 5–9", "B 10–14"]
  expect lineup(tab)[3..] is ["X 15", "Y 16"] | ["Y 15", "X 16"]
}

test "an advertisement may pass a pinned one that's at neither end" {
  items = [chapter("A", 3), pinned(ad("P")), chapter("B", 3), ad("X", color: 1)]
  tab = open_issue(issue_of(items, [color_paper(4), newsprint(4)]))
  tab.click("Move the ads")
  expect lineup(tab) == ["A 1–3", "X 4", "P 5", "B 6–8"]
}

test "a swap plan leaves a pinned advertisement last" {
  items = [
    chapter("A", 3),
    ad("X", color: 1),
    chapter("B", 4),
    chapter("C", 4, color: 1),
    pinned(ad("P", 4)),
  ]
  tab = open_issue(issue_of(items, [color_paper(4), newsprint(8), color_paper(4)]))
  expect find_swaps(tab) == "Swap 1 pair and move 1 ad to fix everything"
  tab.click("Swap and move")
  expect lineup(tab) == ["X 1", "C 2–5", "B 6–9", "A 10–12", "P 13–16"]
}

test "no hint sends a chapter ahead of a pinned first advertisement" {
  items = [pinned(ad("P", 4)), chapter("A", 4), chapter("B", 4, color: 4)]
  tab = open_issue(issue_of(items, [color_paper(4), newsprint(8)]))
  expect tab.texts(css("#hint")).is_empty()
  toggle_pin(tab, "P")
  expect tab.is_visible("Move B there")
}

// Chapters A to F, of four pages each. B is pinned, and one has some color.
fn six_chapters(in_color: Str, color: Int) -> List<Item> {
  ["A", "B", "C", "D", "E", "F"].map(title => Item {
    ..chapter(title, 4, color: if title == in_color { color } else { 0 }),
    is_pinned: title == "B",
  })
}

test "no hint takes a chapter past a pinned one, though it may go beyond the reach" {
  var issue = issue_of(six_chapters("A", 1), [newsprint(20), color_paper(4)])
  issue.reach = 1
  tab = open_issue(issue)
  expect tab.texts(css("#hint")).is_empty()
  toggle_pin(tab, "B")
  expect tab.texts(css("#hint"))
    == ["Ads alone leave A on newsprint. If it went after F, everything could be fixed."]
}

test "if a pinned chapter is in the way, a hint takes the longer move" {
  tab = open_issue(issue_of(six_chapters("C", 4), [color_paper(4), newsprint(16), color_paper(4)]))
  expect tab.texts(css("#hint"))
    == ["Ads alone leave C on newsprint. If it went after F, everything could be fixed."]
  tab.click("Move C there")
  expect lineup(tab) == ["A 1–4", "B 5–8", "D 9–12", "E 13–16", "F 17–20", "C 21–24"]
}

test "a pinned chapter that becomes an advertisement keeps its pin, and so holds the last place" {
  items = [chapter("A", 4), ad("X", color: 1), chapter("B", 3), pinned(chapter("D", 4))]
  tab = open_issue(issue_of(items, [newsprint(8), color_paper(4)]))
  expect proposal(tab) == ["Move 1 ad to fix everything", "X", "From page 5 to 12, after D"]
  tab.click("Edit D")
  tab.type("Kind", "Advertisement")
  expect tab.texts(css("dialog .alert")).is_empty()
  tab.click("Save")
  expect pinned_titles(tab) == ["D"] and proposal(tab) == ["No helpful ad moves found"]
}

test "an advertisement that's pinned from the proposal holds the last place, until that's undone" {
  items = [chapter("A", 4), ad("X", color: 1), chapter("B", 3), ad("P", 4)]
  tab = open_issue(issue_of(items, [newsprint(8), color_paper(4)]))
  moving_p: List<Text> = ["Move 1 ad to fix everything", "P", "From page 9 to 5, after A"]
  expect proposal(tab) == moving_p
  tab.click("Pin P")
  expect proposal(tab) == ["No helpful ad moves found"]
  tab.click("Undo")
  expect proposal(tab) == moving_p
}

test "a lineup of nothing but pinned advertisements gets no proposal, hint or swap" {
  items = [pinned(ad("P", 4, color: 4)), pinned(ad("Q", 4))]
  tab = open_issue(issue_of(items, [newsprint(4), color_paper(4)]))
  expect verdict(tab) == "1 problem" and proposal(tab) == ["No helpful ad moves found"]
  expect tab.texts(css("#hint")).is_empty()
  expect find_swaps(tab) == "No helpful swaps found"
}

test "a pin that a file gives a feature isn't shown, holds nothing, and is dropped by its form" {
  news = pinned(Item { kind: :feature, title: "News", pages: 1, color_pages: 1 })
  issue = issue_of([news, chapter("A", 8), chapter("B", 3)], [newsprint(8), color_paper(4)])
  tab = open_tab("/")
  choose_file(tab, json.encode(issue))
  expect lineup(tab) == ["News 1", "A 2–9", "B 10–12"] and pinned_titles(tab).is_empty()
  expect tab.texts(css("#hint"))
    == ["Ads alone leave News on newsprint. If it went after B, everything could be fixed."]
  tab.click("Edit News")
  expect tab.texts(css("dialog .alert")) == ["Its pin will be dropped."]
}
