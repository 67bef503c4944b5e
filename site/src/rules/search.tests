import random
import ./drawn { crowded_weekly, issue_for_ad_moves, with_pinned_ends }
import ./helpers {
  ad, chapter, color_paper, has_no_worse_paper, has_the_same_ends, issue_of, newsprint,
}
import ./problems { problems_in }
import ./sample { sample_issue }

test "one advertisement turns two pictures at once" {
  items = [chapter("A", 4, pictures: [1]), chapter("B", 4, pictures: [3]), ad("x")]
  expect search(issue_of(items, [newsprint(12)]))
    == Outcome { best: Arrangement { order: [3, 1, 2], moved: [3] }, is_exhaustive: true }
}

test "of two advertisements that would do, the one that renumbers less is moved" {
  items = [ad("far"), chapter("A", 2), chapter("B", 2), ad("near"), chapter("C", 2, pictures: [1])]
  expect search(issue_of(items, [newsprint(8)])).best
    == Arrangement { order: [1, 2, 3, 5, 4], moved: [4] }
}

test "a search that gives up routes says so" {
  items = [chapter("A", 4, pictures: [1]), ad("x"), ad("y", 2), ad("z", 3)]
  expect search(issue_of(items, [newsprint(12)])).is_exhaustive
  expect not search(issue_of(items, [newsprint(12)]), effort: 1).is_exhaustive
}

test "the search does as well as trying every place for every set of advertisements" {
  set_time_limit(120s)
  issues = List.filled_by(400, seed => issue_for_ad_moves(u64(seed)))
  expect compare_with_brute_force(issues) > 100
}

test "between pinned ends, the search finds the best of the arrangements that leave them alone" {
  set_time_limit(120s)
  issues = List.filled_by(200, seed => with_pinned_ends(issue_for_ad_moves(u64(seed)), seed))
  expect compare_with_brute_force(issues) > 50
  for issue in issues {
    expect left_by(search(issue, effort: 1), issue) <= left_by_one_move(issue)
  }
}

// Expects the best score for each issue, and counts those that the search improves.
fn compare_with_brute_force(issues: [Issue]) -> Int {
  var improved = 0
  for at, issue in issues {
    var score = (problems_in(issue).size, 0)
    if search(issue).best is some(best) {
      score = score_of(issue, best) else panic("issue {at} got an arrangement that isn't allowed")
      improved += 1
    }

    expect score == best_score(issue)
  }

  improved
}

// Any other answer would fail the check in promises.stet, which blanks the advice.
test "a search that's cut short still gives only arrangements that are allowed" {
  set_time_limit(120s)
  var cut_short = 0
  for seed in 0..1000 {
    issue = issue_for_ad_moves(u64(seed), ad_count: 6)
    outcome = search(issue, effort: 1)
    best = outcome.best else continue
    expect score_of(issue, best) is some(score) and score.0 < problems_in(issue).size
    if not outcome.is_exhaustive { cut_short += 1 }
  }

  expect cut_short > 500
}

test "with the least effort, a search does as well as the best single move" {
  set_time_limit(120s)
  for seed in 0..400 {
    issue = issue_for_ad_moves(u64(seed), ad_count: 6)
    expect left_by(search(issue, effort: 1), issue) <= left_by_one_move(issue)
  }
}

test "on a crowded weekly, a search does as well as the best single move" {
  set_time_limit(120s)
  issue = crowded_weekly(u64(each(0..10)), each(14, 50))
  expect left_by(search(issue), issue) <= left_by_one_move(issue)
}

// A search with no limit on its effort needs ten moves for each of these. The usual effort finds
// them only because the outlook tells it which routes to follow.
test "with 28 advertisements the search is cut short, and still finds the best answer" {
  var rng = random.new(each(2, 9)), issue = sample_issue()
  issue.add_bundle(newsprint(32))
  for n in 0..12 {
    extra = Item { ..ad("x", 1 + n % 4), pictures: if n % 8 == 1 { [1] } else { [] } }
    issue.add_item(extra, 4 + rng.below(38))
  }

  outcome = search(issue)
  expect not outcome.is_exhaustive
  expect outcome.best is some(best) and score_of(issue, best) == (0, 10)
}

// The usual effort has room for 19 of the 135 shapes. Trying them all took 37 times the work, and
// found nothing.
test "if nearly every advertisement has its own shape, only the smallest are moved" {
  set_time_limit(120s)
  items = List.filled_by(150, at => if at % 10 == 0 {
    chapter("C", 5, pictures: [2 + at % 3])
  } else {
    pages = 8 + at / 10
    Item { ..ad("A", pages), pictures: if at % 10 < 8 { [at % 10] } else { [1, at % 10 - 5] } }
  })

  issue = issue_of(items, List.filled(40, newsprint(64)))
  expect Survey(issue).shapes.map(shape => Int(shape.example.pages))
    == List.filled(9, 8) + List.filled(9, 9) + [10]
  outcome = search(issue)
  expect not outcome.is_exhaustive
  expect outcome.best is some(best)
    and score_of(issue, best) is some(score)
    and score.0 < problems_in(issue).size
}

test "the outlook never expects more problems than the best arrangement leaves" {
  set_time_limit(120s)
  for seed in 0..100 {
    issue = issue_for_ad_moves(u64(seed))
    expect Outlook(Survey(issue)).least_cost(0) is some(rough)
      and Outlook(Survey(issue), focus: :close).least_cost(0) is some(close)
      and best_score(issue) is some(best)
      and rough <= close
      and (close.problems, close.detours) <= (best.0, best.1 * 2)
  }
}

test "an outlook with a ceiling gives the same cost if it's below that, and otherwise none" {
  for seed in 0..100 {
    survey = Survey(issue_for_ad_moves(u64(seed)))
    least = Outlook(survey, focus: :close).least_cost(0) else panic("moving no ads is allowed")
    above = Cost { ..least, renumbered: least.renumbered + 1 }
    expect Outlook(survey, focus: :close, below: above).least_cost(0) == least
    expect Outlook(survey, focus: :close, below: least).least_cost(0) is none
  }
}

test "a close outlook sees that the color paper is full" {
  items = [chapter("A", 6, color: 3), ad("x", color: 1), ad("y", color: 1)]
  survey = Survey(issue_of(items, [color_paper(4), newsprint(4)]))
  expect Outlook(survey).least_cost(0)?.problems == 0
  expect Outlook(survey, focus: :close).least_cost(0)?.problems == 1
}

// The problems left and the moves made, or none if the arrangement isn't allowed.
fn score_of(issue: Issue, arrangement: Arrangement) -> (Int, Int)? {
  var changed = copy issue
  changed.reorder(arrangement.order)
  unlisted = issue.items.filter(item => not (item.is_movable() and arrangement.moved.has(item.id)))
  if changed.items.filter(item => unlisted.has(item)) != unlisted
      or unlisted.size + arrangement.moved.size != issue.items.size {
    return none
  }

  (before, after) = (problems_in(issue), problems_in(changed))
  if after.any(problem => not before.has(problem) or arrangement.moved.has(problem.item_id)) {
    return none
  }

  if not has_no_worse_paper(issue, changed) or not has_the_same_ends(issue, changed) { return none }

  (after.size, arrangement.moved.size)
}

fn best_score(issue: Issue) -> (Int, Int)? {
  var choices: List<List<Int>> = [[]]
  for item in issue.items {
    if item.is_movable() { choices += choices.map(ids => ids + [item.id]) }
  }

  var scores = List<(Int, Int)>()
  for moved in choices {
    var orders: List<List<Int>> = [issue.items.map(item => item.id).filter(id => not moved.has(id))]
    for id in moved {
      orders =
        orders.flat_map(ids => List.filled_by(ids.size + 1, at => ids[..at] + [id] + ids[at..]))
    }

    scores += orders.filter_map(order => score_of(issue, Arrangement { order, moved }))
  }

  scores.min()
}

// The fewest problems that can be left by moving one advertisement, or none.
fn left_by_one_move(issue: Issue) -> Int {
  var fewest: Int = problems_in(issue).size
  for item in issue.items.filter(item => item.is_movable()) {
    others = issue.items.map(other => other.id).filter(id => id != item.id)
    for at in 0..=others.size {
      order = others[..at] + [item.id] + others[at..]
      if score_of(issue, Arrangement { order, moved: [item.id] }) is some(score) {
        fewest = min(fewest, score.0)
      }
    }
  }

  fewest
}

fn left_by(outcome: Outcome, issue: Issue) -> Int {
  best = outcome.best else return problems_in(issue).size
  (score_of(issue, best) else panic("the arrangement isn't allowed")).0
}
