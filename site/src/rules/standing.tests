import ./helpers { chapter, issue_of, newsprint }
import ./item { Item }

test "pages that are held open and pages that are spare are counted together" {
  held = Item { kind: :empty, title: "Late", pages: 2 }
  expect standing_of(issue_of([held, chapter("A", 3)], [newsprint(8)])) == :unfilled(5)
}

test "an issue with nothing in it isn't passed, whether or not it has paper" {
  expect standing_of(issue_of([], [newsprint(4)])) == :unfilled(4)
  expect not is_passed(issue_of([], [newsprint(4)])) and not is_passed(issue_of([], []))
}
