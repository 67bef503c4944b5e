import ./helpers { chapter, issue_of, newsprint }

test "a tab that's pasted into a title doesn't start another column" {
  issue = issue_of([Item { ..chapter("Ronin\tPart 2", 3), author: "Oda" }], [newsprint(4)])
  expect contents_text(issue) == "Test Weekly\n1\tRonin Part 2\tOda\n"
}
