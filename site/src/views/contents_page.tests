import test_tabs { BrowserTab, css, role }
import ../rules/helpers { ad, chapter, color_paper, issue_of, newsprint }
import ../rules/item { Item }
import ../steps { open_issue }

with test_tabs

fn open_contents(items: [Item]) -> BrowserTab {
  tab = open_issue(issue_of(items, [color_paper(4), newsprint(8)]))
  tab.click(role(:tab, "Contents"))
  tab
}

fn listed(tab: BrowserTab) -> Text {
  tab.texts(css(".contents-tab li span:not(.leader)")).join(" ")
}

test "the contents follow the proposal, and promise color only once it will print" {
  tab = open_contents([
    ad("Soda"),
    Item { ..chapter("A", 3), author: "Oda" },
    chapter("B", 4, color: 1),
    Item { kind: :empty, title: "Held", pages: 1 },
    Item { kind: :feature, title: "Letters", pages: 2 },
  ])
  expect listed(tab) == "2 A Oda 5 B 10 Letters" and tab.count(css(".contents-tab .draft")) == 1
  tab.click("Move the ads")
  expect listed(tab) == "1 A Oda 4 B Color 10 Letters"
    and tab.count(css(".contents-tab .draft")) == 0
  tab.click("Copy as text")
  expect tab.copied() == "Test Weekly\n1\tA\tOda\n4\tB\t\tColor\n10\tLetters\t\n"
}

test "a chapter that isn't printed gets no page number" {
  tab = open_contents([chapter("A", 11), chapter("B", 1), chapter("C", 3)])
  expect listed(tab) == "1 A 12 B — C"
}
