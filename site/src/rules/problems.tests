import ./helpers { IssueRecipe, ad, chapter, color_paper, issue_of, newsprint }

test "a picture passes on pages 2 and 3, and is split on 3 and 4" {
  var issue = issue_of([chapter("A", 5, pictures: [2]), ad("x")], [newsprint(8)])
  expect is_problem_free(issue)
  issue.move_item(2, 0)
  expect problems_in(issue) == [Problem { item_id: 1, fault: :split(2) }]
  expect not is_problem_free(issue)
}

test "a picture can cross from one bundle to the next, but not past the last page" {
  items = [chapter("A", 5, pictures: [4])]
  expect problems_in(issue_of(items, [newsprint(4), newsprint(4)])).is_empty()
  expect problems_in(issue_of(items, [newsprint(4)])) == [Problem { item_id: 1, fault: :split(4) }]
}

test "every page of a color opening needs color paper" {
  bundles = [color_paper(4), newsprint(8)]
  expect is_problem_free(issue_of([ad("x"), chapter("A", 9, color: 3)], bundles))
  expect problems_in(issue_of([ad("x", 2), chapter("A", 9, color: 3)], bundles))
    == [Problem { item_id: 2, fault: :wrong_paper }]
}

test "an issue that's a page too long isn't ready" {
  expect is_problem_free(issue_of([chapter("A", 4)], [newsprint(4)]))
  expect not is_problem_free(issue_of([chapter("A", 5)], [newsprint(4)]))
}

test "being too long counts as one problem, beside the others" {
  expect count_problems(issue_of([chapter("A", 4)], [newsprint(4)])) == 0
  expect count_problems(issue_of([chapter("A", 9, color: 2, pictures: [1])], [newsprint(4)])) == 3
}

test "the problems are those that a reader meets by turning the leaves" (recipe: IssueRecipe) {
  issue = recipe.issue()
  var unread = Deque<Paper>()
  for bundle in issue.bundles {
    for _ in 0..bundle.pages { unread.push_back(bundle.paper) }
  }

  var met = Set<Problem>(), is_on_left = true
  for item in issue.items {
    for page in 1..=item.pages {
      paper = unread.pop_front()
      if page <= item.color_pages and paper != Paper.color {
        _ = met.add(Problem { item_id: item.id, fault: :wrong_paper })
      }

      if item.pictures.has(page) and (is_on_left or unread.is_empty()) {
        _ = met.add(Problem { item_id: item.id, fault: :split(page) })
      }

      is_on_left = not is_on_left
    }
  }

  expect Set.of(problems_in(issue)) == met and problems_in(issue).size == met.size
}
