import ./helpers { ad, chapter, color_paper, issue_of, newsprint, titles }

fn small_issue() -> Issue {
  issue_of([chapter("A", 5), chapter("B", 6), ad("C")], [color_paper(4), newsprint(12)])
}

test "an item moves forward, backward, and no further than the end" {
  var issue = small_issue()
  issue.move_item(1, 1)
  expect titles(issue) == "B A C"
  issue.move_item(3, 0)
  expect titles(issue) == "C B A"
  issue.move_item(2, 99)
  expect titles(issue) == "C A B"
}

test "items are added, changed and removed by id" {
  var issue = small_issue()
  issue.remove_item(1)
  id = issue.add_item(ad("D"), 1)
  issue.update_item(Item { ..ad("E"), id })
  expect titles(issue) == "B E C"
}

test "a change to something that has gone does nothing" {
  var issue = small_issue()
  issue.remove_item(9)
  issue.move_item(9, 0)
  issue.update_item(Item { ..ad("E"), id: 9 })
  issue.remove_bundle(9)
  issue.move_bundle(9, 0)
  issue.update_bundle(Bundle { ..newsprint(4), id: 9 })
  expect issue == small_issue()
}

test "the totals follow the bundles" {
  var issue = small_issue()
  expect (issue.ordered_pages(), issue.printed_pages(), issue.pages_over()) == (12, 16, 0)
  issue.update_bundle(Bundle { ..newsprint(8), id: 2 })
  issue.move_bundle(2, 0)
  expect issue.bundles.map(bundle => bundle.pages) == [8, 4]
  issue.remove_bundle(1)
  expect (issue.printed_pages(), issue.pages_over()) == (8, 4)
}

test "a full issue refuses more" {
  var issue = issue_of(List.filled(150, ad("A")), List.filled(40, newsprint(4)))
  expect issue.add_item(ad("B"), 0) fails Full.of_items
  expect issue.add_bundle(newsprint(4)) fails Full.of_bundles
}

test "any issue reads back from its file just as it was" (
  name: Text,
  items: List<Item>,
  bundles: List<Bundle>,
  reach: Reach,
  first_page_number: FirstPageNumber,
) {
  contents =
    issue_of(items[..min(items.size, max_items)], bundles[..min(bundles.size, max_bundles)])
  issue = Issue { ..contents, name, reach, first_page_number }
  expect json.try_decode<Issue>(json.encode(issue)) == issue
}
