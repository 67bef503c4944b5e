import ./drawn { crowded_weekly, issue_for_hints, with_pinned_ends }
import ./helpers {
  ad, chapter, color_paper, has_the_same_pins, issue_of, largest_issue, left_by_ads, newsprint,
  pinned, pinned_ranks,
}

test "a color chapter is pointed to where an advertisement can finish the job" {
  items = [chapter("A", 3), chapter("B", 6), ad("x"), chapter("C", 4, color: 4)]
  issue = issue_of(items, [newsprint(4), color_paper(4), newsprint(8)])
  hint = hint_for(issue, problems_in(issue)) else panic("there's no hint")
  expect hint.item.title == "C" and hint.follows == "A" and hint.problems_left == 0
}

test "there's no hint if no move would help" {
  issue = issue_of([chapter("A", 3), chapter("B", 6, color: 5)], [color_paper(4), newsprint(8)])
  expect hint_for(issue, problems_in(issue)) is none
}

test "there's no hint for a chapter that stays on newsprint, even if its move mends a picture" {
  items = [chapter("A", 2, pictures: [1]), chapter("B", 5, color: 5)]
  issue = issue_of(items, [color_paper(4), newsprint(4)])
  expect hint_for(issue, problems_in(issue)) is none
}

test "a hint doesn't move a pinned advertisement" {
  issue = issue_of([chapter("A", 6), pinned(ad("x", color: 1))], [color_paper(4), newsprint(4)])
  expect hint_for(issue, problems_in(issue)) is none
}

test "a hint leaves a pinned chapter where it is, and suggests another" {
  (near, far) = (chapter("B", 4, color: 4), chapter("C", 4, color: 4))
  (second, suggested) = each((near, "B"), (pinned(near), "C"))
  items = [chapter("A", 4), second, far, chapter("D", 8)]
  issue = issue_of(items, [color_paper(4), newsprint(12), color_paper(4)])
  expect hint_for(issue, problems_in(issue))?.item.title == suggested
}

// C would start closer to the last page if it went after P.
test "if a pinned end rules out the closest place, a hint tries the one beside it" {
  items = [chapter("C", 7, color: 1), chapter("A", 8), pinned(ad("P"))]
  issue = issue_of(items, [newsprint(8), color_paper(8)])
  expect hint_for(issue, problems_in(issue)) is some(hint) and hint.follows == "A"
}

// Five color bundles under the pinned advertisements are nearer to B than the last one is.
test "places that pinned ends rule out don't use up a hint's tries" {
  items = List.filled(5, pinned(ad("P", 4)))
    + [chapter("A", 4), chapter("B", 4, color: 4), chapter("C", 40)]
  issue = issue_of(items, List.filled(5, color_paper(4)) + [newsprint(44), color_paper(4)])
  expect shortest_moves(issue, problems_in(issue)).size == 1
  expect hint_for(issue, problems_in(issue)) is some(hint) and hint.follows == "C"
}

// The five color bundles beyond the pinned chapter are nearer to C than the last one is.
test "places that a pinned chapter rules out don't use up a hint's tries" {
  items = [chapter("A", 20), pinned(chapter("B", 4)), chapter("C", 4, color: 4), chapter("D", 40)]
  issue = issue_of(items, List.filled(5, color_paper(4)) + [newsprint(44), color_paper(4)])
  expect shortest_moves(issue, problems_in(issue)).size == 1
  expect hint_for(issue, problems_in(issue)) is some(hint) and hint.follows == "D"
}

test "a feature may pass a pinned chapter, whose rank counts chapters only" {
  contents = Item { kind: :feature, title: "Contents", pages: 1, color_pages: 1 }
  items = [contents, pinned(chapter("A", 8)), chapter("B", 3)]
  issue = issue_of(items, [newsprint(8), color_paper(4)])
  expect hint_for(issue, problems_in(issue)) is some(hint) and hint.follows == "B"
}

test "the largest issue's hint takes one search" {
  set_time_limit(120s)
  issue = largest_issue(has_color: true)
  findings = look_for_hint(issue, left_by_ads(issue))
  expect findings.searches == 1
  expect findings.hint is some(hint) and hint.item.title == "C30" and hint.problems_left == 10
}

test "of five promising moves whose searches are cut short, only two are searched" {
  set_time_limit(120s)
  issue = crowded_weekly(12, 12)
  unfixed = left_by_ads(issue)
  trials = trials_of(issue, shortest_moves(issue, unfixed))
  expect trials.count(trial => trial.at_best < unfixed.size) == 5
  expect look_for_hint(issue, unfixed).searches == 2
}

test "a weekly gets the hint that searching every move would give, and what it promises is so" {
  set_time_limit(120s)
  var hinted = 0
  for seed in 0..24 {
    issue = crowded_weekly(u64(seed), 0)
    unfixed = left_by_ads(issue)
    best = shortest_moves(issue, unfixed)
      .filter(move => reaches_color(issue, move))
      .map(move => (move.item.id, move.to, left_after_move(issue, move).size))
      .filter(outcome => outcome.2 < unfixed.size)
      .min_by(outcome => outcome.2)
    expect hint_for(issue, unfixed).map(hint => (hint.item.id, hint.to, hint.problems_left)) == best
    if best is not none { hinted += 1 }
  }

  expect hinted > 15
}

test "following a hint, and then the proposal, leaves the pinned ends on their pages" {
  set_time_limit(120s)
  issues = List.filled_by(600, seed => with_pinned_ends(issue_for_hints(u64(seed)), seed))
  expect follow_hints(issues).size > 100
}

test "following a hint, and then the proposal, leaves each pinned chapter at its rank" {
  set_time_limit(120s)
  hinted = follow_hints(List.filled_by(1500, seed => issue_for_hints(u64(seed))))
  expect hinted.count(issue => pinned_ranks(issue).any(id => id is not none)) > 100
}

// Expects the pins to hold after each hint and after its proposal, and gives the issues with hints.
fn follow_hints(issues: [Issue]) -> List<Issue> {
  var hinted = List<Issue>()
  for issue in issues {
    hint = hint_for(issue, left_by_ads(issue)) else continue
    moved = issue.with_move(hint.item.id, hint.to)
    expect has_the_same_pins(issue, moved)
    expect has_the_same_pins(issue, advise(moved).applied_to(moved))
    hinted.push(issue)
  }

  hinted
}

fn left_after_move(issue: Issue, move: Candidate) -> List<Problem> {
  left_by_ads(issue.with_move(move.item.id, move.to))
}

fn reaches_color(issue: Issue, move: Candidate) -> Bool {
  not left_after_move(issue, move).has(Problem { item_id: move.item.id, fault: :wrong_paper })
}
