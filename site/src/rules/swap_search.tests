import ./drawn { issue_for_swaps, reshuffled_weekly, with_pinned_ends }
import ./helpers {
  chapter, color_paper, has_no_worse_paper, has_the_same_ends, issue_of, left_by_ads, newsprint,
}

test "the search does as well as trying every swap, with every place for every advertisement" {
  set_time_limit(120s)
  scores = List.filled_by(300, seed => compare_with_brute_force(issue_for_swaps(u64(seed))))
  for swaps in 0..=2 { expect scores.count(score => score.swaps == swaps) >= 10 }
  expect scores.count(score => score.swaps > 0 and score.moved > 0) >= 10
}

test "between pinned ends, the search finds the best of the plans that leave them alone" {
  set_time_limit(120s)
  issues = List.filled_by(100, seed => with_pinned_ends(issue_for_swaps(u64(seed)), seed))
  expect issues.count(issue => compare_with_brute_force(issue).swaps > 0) >= 20
}

// Expects the search to find the best plan if there is one, and gives the best score.
fn compare_with_brute_force(issue: Issue) -> Score {
  findings = search_swaps(issue, left_by_ads(issue).size)
  best = best_score(issue)
  expect findings.is_exhaustive
  expect findings.best.map(_ => findings.score) == if best.swaps > 0 { some(best) } else { none }
  best
}

test "with no allowance, every single swap among 20 chapters is still considered" {
  // Only the last of the 85 brings the color to color paper.
  items =
    List.filled_by(20, at => chapter("C{at}", 4 + 4 * at, color: if at == 19 { 1 } else { 0 }))
  before = items[..14].sum(item => item.pages)
  bundles =
    List.filled(before / 60, newsprint(60)) + [color_paper(4)] + List.filled(7, newsprint(60))
  var issue = issue_of(items, bundles)
  issue.reach = 5
  findings = search_swaps(issue, 1, allowance: 0)
  expect findings.best?.swaps == [Swap { first: issue.items[14], second: issue.items[19] }]
  expect findings.is_exhaustive and choices_in(issue).count(choice => choice.swaps.size == 1) == 85
}

test "a search that runs out of its allowance says so" {
  issue = reshuffled_weekly(1)
  (whole, cut) = (search_swaps(issue, 2), search_swaps(issue, 2, allowance: 0))
  expect whole.is_exhaustive and not cut.is_exhaustive and whole.score < cut.score
}

test "on a weekly with 20 advertisements, it does as well as a full search of each single swap" {
  set_time_limit(120s)
  issue = reshuffled_weekly(u64(each(0..4)), more_ads: 4, reach: 5)
  unfixed = left_by_ads(issue).size
  score = search_swaps(issue, unfixed).score
  for choice in choices_in(issue).filter(choice => choice.swaps.size == 1) {
    survey = Survey(issue).with_swaps(choice.swaps)
    to_beat = Cost { problems: score.problems }
    expect search_below(survey, Outlook(survey), to_beat, usual_effort).best is none
  }
}

// A slow model, which tries every plan that's allowed. With no swaps, the score is that of the
// advertisements alone.
fn best_score(issue: Issue) -> Score {
  ids = issue.items.map(item => item.id)
  places = List.filled_by(ids.size, at => at).filter(at => issue.items[at].kind == :chapter)
  var pairs = List<(Int, Int)>()
  for first in 0..places.size {
    for second in first + 1..min(places.size, first + issue.reach + 1) {
      if [first, second].all(at => not issue.items[places[at]].is_pinned) {
        pairs.push((first, second))
      }
    }
  }

  var plans: List<List<(Int, Int)>> = [[]]
  for at, one in pairs {
    plans.push([one])
    for other in pairs[..at] {
      if Set.of([one.0, one.1, other.0, other.1]).size == 4 { plans.push([one, other]) }
    }
  }

  var best = Score { problems: problems_in(issue).size }
  for plan in plans {
    var order = copy ids
    for (first, second) in plan { order.swap(places[first], places[second]) }
    for arrangement in arrangements_of(issue, order) {
      var changed = copy issue
      changed.reorder(arrangement.order)
      score = Score {
        problems: problems_in(changed).size,
        swaps: plan.size,
        distance: plan.sum(pair => pair.1 - pair.0),
        moved: arrangement.moved.size,
      }

      if score < best and is_allowed(issue, changed, arrangement.moved) { best = score }
    }
  }

  best
}

fn arrangements_of(issue: Issue, order: [Int]) -> List<Arrangement> {
  var all = [Arrangement { order, moved: [] }].list()
  for item in issue.items.filter(item => item.kind == :ad and not item.is_pinned) {
    all += all.flat_map(before => {
      ids = before.order.filter(id => id != item.id)
      moved = before.moved + [item.id]
      List.filled_by(ids.size + 1, at => Arrangement {
        order: ids[..at] + [item.id] + ids[at..],
        moved,
      })
    })
  }

  all
}

fn is_allowed(before: Issue, after: Issue, moved: [Int]) -> Bool {
  had = problems_in(before)
  problems_in(after).all(problem => had.has(problem) and not moved.has(problem.item_id))
    and has_no_worse_paper(before, after)
    and has_the_same_ends(before, after)
}
