import test_tabs { css }
import ../rules/helpers { chapter, color_paper, issue_of, newsprint }
import ../steps { open_issue }

test "the edge is to scale, from the right, with a flag over the split picture" with test_tabs {
  tab = open_issue(issue_of([chapter("A", 9, pictures: [7])], [color_paper(4), newsprint(12)]))
  front = tab.bounding_box("Bundle 1: Color paper, pages 1–4")
  back = tab.bounding_box("Bundle 2: White newsprint, pages 5–16")
  expect front.x > back.x and (back.width - 3.0 * front.width).abs() < 2.0

  // The middle of page 7 is two and a half pages into the second bundle.
  flag = tab.bounding_box(css(".flag"))
  expect (flag.x + flag.width / 2.0 - (front.x - 2.5 * front.width / 4.0)).abs() < 2.0
}
