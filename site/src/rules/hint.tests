import ./helpers { ad, chapter, color_paper, issue_of, newsprint }

test "a color chapter is pointed to where an advertisement can finish the job" {
  items = [chapter("A", 3), chapter("B", 6), ad("x"), chapter("C", 4, color: 4)]
  issue = issue_of(items, [newsprint(4), color_paper(4), newsprint(8)])
  hint = hint_for(issue, problems_in(issue)) else panic("there's no hint")
  expect hint.item.title == "C" and hint.follows == "A" and hint.problems_left == 0
}

test "there's no hint if no move would help" {
  issue = issue_of([chapter("A", 3), chapter("B", 6, color: 5)], [color_paper(4), newsprint(8)])
  expect hint_for(issue, problems_in(issue)) is none
}

test "a hint doesn't move a pinned advertisement" {
  issue =
    issue_of([chapter("A", 6), ad("x", color: 1, is_pinned: true)], [color_paper(4), newsprint(4)])
  expect hint_for(issue, problems_in(issue)) is none
}
