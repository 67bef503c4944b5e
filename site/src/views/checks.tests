import test_tabs { css, open_tab, wait }
import ../rules/helpers { chapter, issue_of, newsprint }
import ../rules/item { Item }
import ../steps { move, open_issue, totals, verdict }

with test_tabs

test "each problem is listed with its pages" {
  tab = open_tab("/")
  expect verdict(tab) == "4 problems"
  expect totals(tab) == "408 pages printed: 408 filled, 0 empty"
  expect tab.texts(css(".problem strong"))
    == ["Last Serve!", "Ronin: The Movie", "Paper Crane War", "Paper Crane War"]
  expect tab.texts(css(".problem .detail")) == [
    "Split picture. Pages 57 and 58 are back to back, not facing.",
    "Wrong paper. Color falls on newsprint on page 104.",
    "Wrong paper. Color falls on newsprint on page 241.",
    "Split picture. Pages 239 and 240 are back to back, not facing.",
  ]
}

test "the problems can be fixed by hand" {
  tab = open_tab("/")
  move(tab, "Melon Bread Co.", -7)
  expect verdict(tab) == "2 problems"
  move(tab, "Pocket Dictionary", 2)
  expect verdict(tab) == "No problems" and tab.count(css(".problem")) == 0
  expect tab.count(css("#empty-pages")) == 0
  tab.click("See the contents")
  expect tab.texts(css(".contents-tab .page-number"))[..7]
    == ["1", "5", "31", "51", "71", "90", "107"]
}

test "pressing a problem scrolls to its item, and lights it for a moment" {
  tab = open_tab("/")
  tab.click(css(".problems li:last-child button"))
  expect tab.texts(css(".lit .folio")) == List.filled_by(23, offset => "{239 + offset}")
  expect 0.0 < tab.bounding_box(css("#page-239")).y < 400.0
  wait(4s)
  expect tab.count(css(".lit")) == 0
}

test "an issue with pages held open isn't passed until they're filled" {
  held = Item { kind: :empty, title: "Late", pages: 19 }
  tab = open_issue(issue_of([chapter("A", 5), held], [newsprint(24)]))
  expect tab.count(css(".stamp, .problem, .advice")) == 0
  expect verdict(tab) == "19 pages still empty"
  expect tab.texts(css("#empty-pages button")) == ["pages 6–24"]
  tab.click("Edit Late")
  tab.type("Kind", "Chapter")
  tab.click("Save")
  expect verdict(tab) == "No problems" and tab.texts(css(".stamp")) == ["Passed"]
}

test "a spare page stops the stamp too, and isn't counted as a problem" {
  tab = open_issue(issue_of([chapter("A", 7)], [newsprint(8)]))
  expect verdict(tab) == "1 page still empty" and tab.count(css(".stamp")) == 0
  expect tab.texts(css("#empty-pages button")) == ["page 8"]
  tab.click("Edit A")
  tab.click("1–2")
  tab.click("Save")
  expect verdict(tab) == "1 problem"
}
