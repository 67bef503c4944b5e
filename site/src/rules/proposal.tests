import ./drawn { crowded_weekly }
import ./helpers { IssueRecipe, ad, chapter, color_paper, issue_of, newsprint, pinned, titles }

fn proposed_order(issue: Issue) -> Text? { titles((try advise(issue).proposal).issue) }

test "advertisements push a color opening onto color paper" {
  items = [chapter("A", 2), chapter("B", 5, color: 2), ad("x"), ad("y")]
  issue = issue_of(items, [newsprint(4), color_paper(4), newsprint(4)])
  expect proposed_order(issue) == "A x y B"
}

test "a color advertisement is itself moved to color paper" {
  issue = issue_of([chapter("A", 6), ad("x", color: 1)], [color_paper(4), newsprint(4)])
  expect proposed_order(issue) == "x A"
}

test "a pinned advertisement stays, even if it's the only fix" {
  split = chapter("A", 2, pictures: [1])
  held = pinned(ad("x"))
  expect advise(issue_of([split, held], [newsprint(4)])) == Advice {}
  expect proposed_order(issue_of([split, held, ad("y")], [newsprint(4)])) == "y A x"
}

test "one good picture isn't split to mend two others" {
  items = [chapter("A", 4, pictures: [1, 3]), chapter("B", 6, pictures: [2]), ad("x")]
  expect proposed_order(issue_of(items, [newsprint(12)])) is none
}

test "there's no proposal for an issue that's right, or too long" {
  expect proposed_order(issue_of([chapter("A", 3, pictures: [2]), ad("x")], [newsprint(4)])) is none
  items = [chapter("A", 2, pictures: [1]), ad("x"), chapter("B", 2)]
  expect proposed_order(issue_of(items, [newsprint(4)])) is none
}

test "the search's answer always passes the check" (recipe: IssueRecipe) {
  _ = advise(recipe.issue())
}

// Putting y before B would renumber less, but take B's one page of color paper from it.
test "if the best fix would worsen the paper, the next best is proposed" {
  items = [ad("x"), chapter("A", 2), chapter("B", 5, color: 3, pictures: [2]), ad("y")]
  expect proposed_order(issue_of(items, [color_paper(4), newsprint(8)])) == "A B x y"
}

test "a weekly with 24 advertisements gets a proposal" {
  expect advise(crowded_weekly(12, 8)).proposal is not none
}
