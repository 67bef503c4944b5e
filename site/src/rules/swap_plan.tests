import ./drawn { reshuffled_weekly }
import ./helpers {
  IssueRecipe, ad, chapter, color_paper, exchanged_sample, issue_of, newsprint, numbered_from,
  one_swap_issue, pinned, titles,
}
import ./hint { hint_for }
import ./issue { FirstPageNumber, Reach }
import ./item { Item }
import ./standing { is_passed }

// The plan's moves and the lineup that it gives, as in "B 5→9, C 9→5: A C B".
fn planned(take issue: Issue, reach: Reach = 3) -> Text? {
  issue.reach = reach
  advice = advise_swaps(issue)
  expect advice.is_exhaustive
  plan = try advice.plan
  moves = plan.moves_from(issue).map(move => "{move.item.title} {move.from}→{move.to}")
  "{moves.join(", ")}: {titles(plan.proposal.issue)}"
}

test "one swap brings an opening to color paper" {
  expect planned(one_swap_issue()) == "B 5→9, C 9→5: A C B"
}

test "a swap may split a picture that the plan's advertisement then mends" {
  items = [chapter("A", 4, color: 1), ad("X"), chapter("B", 6, pictures: [1]), chapter("C", 5)]
  expect planned(issue_of(items, [newsprint(4), color_paper(4), newsprint(8)]))
    == "A 1→8, B 6→2, X 5→1: X B A C"
}

test "a shorter swap beats fewer moves, and a pinned chapter still counts toward the distance" {
  middle = chapter("B", 2, pictures: [1])
  (second, reach, plan): (Item, Reach, Text?) = each(
    (middle, 3, "B 3→6, C 6→3, X 5→8: A C B X"),
    (pinned(middle), 3, "A 1→7, C 6→1: C B X A"),
    (pinned(middle), 1, none),
  )
  items = [chapter("A", 2), second, ad("X"), chapter("C", 3, color: 2)]
  expect planned(issue_of(items, [color_paper(4), newsprint(4)]), reach: reach) == plan
}

test "two swaps are planned if one won't do, and they're within reach" {
  items = [chapter("A", 4, color: 2), chapter("B", 4), chapter("C", 3), chapter("D", 5)]
  issue = issue_of(items, [newsprint(8), color_paper(4), newsprint(4)])
  expect planned(issue) == "A 1→9, C 9→1, B 5→13, D 12→4: C D A B"
  expect planned(issue, reach: 1) is none
}

test "no plan trades two problems for a new one" {
  items = [chapter("A", 4, color: 1), chapter("B", 6, color: 1), chapter("C", 2, color: 1)]
  expect planned(issue_of(items, [color_paper(4), newsprint(8)])) is none
}

test "no plan puts more of a chapter's color on newsprint" {
  items = [chapter("A", 3, pictures: [2]), chapter("B", 4, color: 2), chapter("C", 5, color: 2)]
  expect planned(issue_of(items, [newsprint(8), color_paper(4)])) is none
  hinted = [chapter("A", 5, color: 5), chapter("B", 3, color: 2)]
  expect planned(issue_of(hinted, [color_paper(4), newsprint(4)])) is none
}

test "a feature lies between neighbors without adding to their distance, and is never swapped" {
  feature = Item { kind: each(:feature, :empty), title: "F", pages: 4 }
  bundles = [newsprint(8), color_paper(4)]
  items = [chapter("A", 4, color: 1), feature, chapter("B", 4)]
  expect planned(issue_of(items, bundles), reach: 1) == "A 1→9, B 9→1: B F A"
  expect planned(issue_of([items[2], items[0], feature], bundles)) is none
}

test "there's no plan for an issue that's empty, that its ads can fix, or that's too long" {
  expect planned(issue_of([], [])) is none
  expect planned(
    issue_of([chapter("A", 2, pictures: [1]), chapter("B", 1), ad("X")], [newsprint(4)])
  ) is none
  expect planned(issue_of(one_swap_issue().items + [ad("X")], one_swap_issue().bundles)) is none
}

test "the sample with two chapters exchanged is fixed by one swap" {
  issue = exchanged_sample()
  plan = advise_swaps(issue).plan else panic("there's no plan")
  expect plan.swaps.map(swap => (swap.first.title, swap.second.title))
    == [("Mr. Onigiri", "Detective Tanuki")]
  expect is_passed(plan.proposal.issue)
}

test "the search's answer always passes the check" (recipe: IssueRecipe, reach: Reach) {
  var issue = recipe.issue()
  issue.reach = reach
  _ = advise_swaps(issue)
}

test "a reshuffled weekly with 20 or 28 advertisements gets a plan" {
  set_time_limit(120s)
  expect advise_swaps(reshuffled_weekly(u64(each(2..6)), more_ads: each(4, 12))).plan is not none
}

test "the check refuses swaps that the rules don't allow" {
  var issue = issue_of(
    [chapter("A", 1), chapter("B", 1), pinned(chapter("C", 1)), chapter("D", 1), ad("X")],
    [],
  )
  issue.reach = 2
  [a, b, c, d, x] = issue.items else panic("there are five")
  expect may_swap([Swap { first: b, second: d }], issue)
  wrong: List<List<(Item, Item)>> = [[], [(a, a)], [(a, d)], [(b, c)], [(d, x)], [(a, b), (b, d)]]
  expect not may_swap(each(wrong).map(((first, second)) => Swap { first, second }), issue)
}

test "the first page number changes no problem, proposal, hint or plan" {
  set_time_limit(120s)
  issue = exchanged_sample()
  first = each(2, 999)
  renumbered = numbered_from(first, issue)
  proposal = advise(issue).proposal else panic("there's no proposal")
  plan = advise_swaps(issue).plan else panic("there's no plan")
  left = problems_in(proposal.issue)
  expect problems_in(renumbered) == problems_in(issue)
  expect advise(renumbered).proposal == renumber(proposal, first)
  expect hint_for(issue, left) is some(hint) and hint_for(renumbered, left) == hint
  expect advise_swaps(renumbered).plan
    == SwapPlan { ..plan, proposal: renumber(plan.proposal, first) }
}

fn renumber(proposal: Proposal, first: FirstPageNumber) -> Proposal {
  Proposal { ..proposal, issue: numbered_from(first, proposal.issue) }
}
