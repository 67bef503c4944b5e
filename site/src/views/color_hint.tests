import test_tabs { css, open_tab }
import ../rules/helpers { ad, chapter, color_paper, issue_of, newsprint, pinned }
import ../steps { move, open_issue, toggle_pin, verdict }

with test_tabs

test "a color chapter that's out of the advertisements' reach is pointed back to color paper" {
  tab = open_tab("/")
  tab.click("Move the ads")
  move(tab, "Detective Tanuki", -3)
  expect tab.texts(css("#hint")) == [
    "Ads alone leave Moonlit Mecha on newsprint. If it went after Cat Landlord, everything could be fixed.",
  ]
  tab.click("Move Moonlit Mecha there")
  tab.click("Move the ads")
  expect verdict(tab) == "No problems"
}

test "a hint that takes the color paper from another chapter says so" {
  items = [chapter("A", 5, color: 2), chapter("B", 3, color: 2, pictures: [2])]
  tab = open_issue(issue_of(items, [color_paper(4), newsprint(4)]))
  expect tab.texts(css(".problem strong")) == ["B", "B"]
  hint = tab.texts(css("#hint"))
  tab.click("Move B there")
  expect tab.texts(css(".problem strong")) == ["A"]
  expect hint == [
    "Ads alone leave B on newsprint. If it went at the front, that could be fixed, but A would get a new problem, leaving 1 in all.",
  ]
}

test "a hint names every chapter that it would give a new problem" {
  items = [
    chapter("A", 2, color: 2),
    chapter("B", 1, color: 1),
    chapter("C", 5, color: 4, pictures: [2, 4]),
  ]
  tab = open_issue(issue_of(items, [color_paper(4), newsprint(4)]))
  expect verdict(tab) == "3 problems"
  expect tab.texts(css("#hint")) == [
    "Ads alone leave C on newsprint. If it went at the front, that could be fixed, but A and B would get a new problem, leaving 2 in all.",
  ]
  tab.click("Move C there")
  expect verdict(tab) == "2 problems" and tab.texts(css(".problem strong")) == ["A", "B"]
}

test "a hint that puts more of another chapter's color on newsprint says so" {
  items = [chapter("A", 5, color: 5), chapter("B", 3, color: 2)]
  tab = open_issue(issue_of(items, [color_paper(4), newsprint(4)]))
  expect tab.texts(css("#hint")) == [
    "Ads alone leave B on newsprint. If it went at the front, all but 1 problem could be fixed. A would have more color on newsprint.",
  ]
  toggle_pin(tab, "B")
  expect tab.count(css(".hint")) == 0
}

test "a hint warns of each item whose paper gets worse" {
  items = [chapter("A", 12, color: 9), pinned(ad("B", 7, color: 5)), chapter("C", 5, color: 5)]
  tab = open_issue(issue_of(items, [color_paper(8), newsprint(4), color_paper(4), newsprint(8)]))
  expect tab.texts(css("#hint")) == [
    "Ads alone leave C on newsprint. If it went at the front, all but 2 problems could be fixed. A would have more color on newsprint. B would have more color on newsprint.",
  ]
}

test "a hint warns of a chapter that it has only named as a place" {
  items = [chapter("A", 1, color: 1), chapter("B", 7, color: 4)]
  tab = open_issue(issue_of(items, [newsprint(4), color_paper(4)]))
  expect tab.texts(css("#hint")) == [
    "Ads alone leave A on newsprint. If it went after B, all but 1 problem could be fixed. B would have more color on newsprint.",
  ]
}
