import test_tabs { BrowserTab, css, role }
import ../rules/helpers { chapter, color_paper, issue_of, newsprint }
import ../steps { move, open_issue, totals, verdict }

with test_tabs

fn open_bundles() -> BrowserTab {
  tab = open_issue(issue_of([chapter("A", 10, color: 1)], [color_paper(4), newsprint(8)]))
  tab.click(role(:tab, "Bundles"))
  tab
}

test "the page total follows the bundles as they're resized, added and removed" {
  tab = open_bundles()
  tab.type("Size of bundle 1", "16 pages")
  tab.click("Add newsprint")
  expect tab.texts(css(".bundle small")) == ["1–16", "17–24", "25–56"]
  tab.click("Remove bundle 2")
  expect tab.texts(css("#bundle-total")) == ["48 pages, for a lineup of 10"]
  tab.click(role(:tab, "Pages"))
  expect tab.count(css(".page")) == 48
}

test "moving a bundle or changing its paper changes where color can go" {
  tab = open_bundles()
  expect verdict(tab) == "2 pages still empty"
  move(tab, "4 pages of Color paper", 1)
  expect verdict(tab) == "1 problem"
  tab.type("Paper of bundle 1", "Color paper")
  expect verdict(tab) == "2 pages still empty"
}

test "a lineup that's too long is offered the smallest bundle that holds the rest" {
  tab = open_issue(issue_of([chapter("A", 9)], [newsprint(4)]))
  tab.click("Add a bundle of 8")
  expect verdict(tab) == "3 pages still empty"
    and totals(tab) == "12 pages printed: 9 filled, 3 empty"
}

fn too_long(tab: BrowserTab) -> List<Text> { tab.texts(css("#too-long strong")) }

test "if no bundle holds the rest, the largest is offered, and then another" {
  tab = open_issue(issue_of([chapter("A", 120)], [newsprint(4)]))
  expect too_long(tab) == ["116 pages too long."]
  tab.click("Add a bundle of 64")
  expect too_long(tab) == ["52 pages too long."]
  tab.click("Add a bundle of 52")
  expect tab.texts(css(".stamp")) == ["Passed"]
}

test "an issue with 40 bundles says why it takes no more, and stays too long" {
  tab = open_issue(issue_of([chapter("A", 120), chapter("B", 41)], List.filled(40, newsprint(4))))
  tab.click("Add a bundle of 4")
  expect tab.is_visible("An issue can have at most 40 bundles.")
  expect too_long(tab) == ["1 page too long."] and tab.is_disabled("Undo")
}
