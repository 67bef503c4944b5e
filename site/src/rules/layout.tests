import ./helpers { ad, chapter, color_paper, issue_of, newsprint }

fn describe(issue: Issue) -> Text {
  lay_out(issue)
    .map(page => match page.holds {
      :empty => "-"
      :part(at, number) => "{issue.items[at].title}{number}"
    })
    .join(" ")
}

test "items follow one another across bundles, and the rest is empty" {
  issue = issue_of([chapter("A", 3), chapter("B", 2), ad("x")], [color_paper(4), newsprint(4)])
  expect describe(issue) == "A1 A2 A3 B1 B2 x1 - -"
  expect lay_out(issue)[3] == Page { number: 4, folio: 4, paper: :color, holds: :part(1, 1) }
  expect lay_out(issue)[4] == Page { number: 5, folio: 5, paper: :white, holds: :part(1, 2) }
}

test "moving a chapter renumbers the others" {
  var issue = issue_of([chapter("A", 3), chapter("B", 2), ad("x")], [newsprint(8)])
  issue.move_item(1, 2)
  expect describe(issue) == "B1 B2 x1 A1 A2 A3 - -"
}

test "a running order that's too long doesn't add pages" {
  expect describe(issue_of([chapter("A", 3), chapter("B", 3)], [newsprint(4)])) == "A1 A2 A3 B1"
  expect describe(issue_of([chapter("A", 3)], [])) == ""
}

test "an issue with no items is all empty" {
  expect describe(issue_of([], [newsprint(4)])) == "- - - -"
}
