import ./bundle { papers_of }
import ./helpers { chapter, color_paper, issue_of, newsprint, numbered_from }
import ./issue { Issue }
import ./lineup { lineup_of }

fn explanations(issue: Issue) -> List<Text> {
  papers = papers_of(issue.bundles)
  lineup_of(issue)
    .flat_map(placed => placed.faults.map(fault => explain(issue, placed, fault, papers)))
}

test "only the color pages that are on newsprint are named" {
  items = [chapter("A", 2), chapter("B", 8, color: 7)]
  expect explanations(issue_of(items, [newsprint(4), color_paper(4), newsprint(4)]))
    == ["Color falls on newsprint on pages 3–4, 9."]
}

test "pages that aren't printed aren't said to be on newsprint, or back to back" {
  items = [chapter("A", 5, pictures: [4]), chapter("B", 1, color: 1)]
  expect explanations(issue_of(items, [newsprint(4)]))
    == ["The picture runs past the last page.", "Its color runs past the last page."]
}

test "an editor is told when no move could mend a chapter's pictures" {
  expect explanations(issue_of([chapter("A", 6, pictures: [2, 5])], [newsprint(8)])) == [
    "Pages 5 and 6 are back to back, not facing. Its pictures start an odd number of pages apart, so no move can make them all face.",
  ]
}

test "the paper and the last page are found from the front, and the folios are named" {
  items = [chapter("A", 2), chapter("B", 8, color: 7), chapter("C", 3, pictures: [2])]
  issue = numbered_from(997, issue_of(items, [newsprint(4), color_paper(4), newsprint(4)]))
  expect explanations(issue)
    == ["Color falls on newsprint on pages 999–1000, 1005.", "The picture runs past the last page."]
}
