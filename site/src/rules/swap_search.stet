// Searches for the one or two chapter swaps that let the advertisements fix the most.
//
// It goes through the choices from the least change to the most. A close outlook rules out nearly
// all of them, and the rest get a quick search for advertisement moves. Those that a quick search
// can't settle get a full one at the end. Work is counted and not timed, so that an issue always
// gets the same answer.
//
// Nothing here is proved. swap_plan.stet checks each answer before anyone sees it.
import ./issue { Issue, max_reach }
import ./item { Item }
import ./outlook { Outlook }
import ./problems { problems_in }
import ./search { Arrangement, least_effort, search_below }
import ./survey { Cost, Survey, detours_per_move, usual_effort }
import ./swap { Swap, chapters_of }

// This many choices are considered whatever they take, which covers every single swap among 20
// chapters.
const sure_choices = 20 * max_reach - max_reach * (max_reach + 1) / 2

// About how many of an outlook's steps may go on the rest. One of a search's is worth many.
const usual_allowance = 100_000_000
const search_step_cost = 100

const quick_effort = usual_effort / 20
const max_full_searches = 3

// The fields are in order of importance.
pub data Score { problems: Int, swaps: Int = 0, distance: Int = 0, moved: Int = 0 }
pub Score is Ordered

pub data Found { swaps: List<Swap>, arrangement: Arrangement }

// `score` is that of `best`, or else of the advertisements alone. `is_exhaustive` is false if
// something better may have been missed.
pub data SwapFindings { best: Found? = none, score: Score, is_exhaustive: Bool, effort: Int = 0 }

data Choice { swaps: List<Swap>, distance: Int }

// A choice whose search was cut short. No plan for it can cost less than `at_best`.
data Doubt { choice: Choice, at_best: Cost }

// Finds the best plan that leaves fewer than `unfixed` problems. The issue has to fit its bundles.
pub fn search_swaps(issue: Issue, unfixed: Int, allowance: Int = usual_allowance) -> SwapFindings {
  survey = Survey(issue)
  var findings = SwapFindings {
    score: Score { problems: unfixed },
    is_exhaustive: survey.has_every_ad(),
  }

  var doubts = List<Doubt>()
  for considered, choice in choices_in(issue) {
    if not findings.could_lose(choice, Cost {}) { break }
    if considered >= sure_choices and findings.effort > allowance {
      findings.is_exhaustive = false
      break
    }

    if findings.consider(issue, survey, choice, quick_effort) is some(doubt) { doubts.push(doubt) }
  }

  var searches = 0
  for doubt in doubts.sorted_by(doubt => doubt.choice.score(doubt.at_best)) {
    if not findings.could_lose(doubt.choice, doubt.at_best) { break }
    if searches == max_full_searches {
      findings.is_exhaustive = false
      break
    }

    searches += 1
    if findings.consider(issue, survey, doubt.choice, usual_effort) is not none {
      findings.is_exhaustive = false
    }
  }

  findings
}

// Keeps this choice if it's the best so far, and gives a doubt if it may be better than was found.
fn SwapFindings.consider(
  edit self,
  issue: Issue,
  survey: Survey,
  choice: Choice,
  effort: Int,
) -> Doubt? {
  swapped = survey.with_swaps(choice.swaps)
  to_beat = @cost_to_beat(choice)
  outlook = Outlook(swapped, focus: :close, below: to_beat)
  @effort += outlook.effort
  at_best = try outlook.least_cost(0)

  outcome = search_below(swapped, outlook, to_beat, effort)
  @effort += max(effort, least_effort(swapped)) * search_step_cost
  if outcome.best is some(arrangement) {
    var finished = copy issue
    finished.reorder(arrangement.order)
    detours = arrangement.moved.size * detours_per_move
    @score = choice.score(Cost { problems: problems_in(finished).size, detours })
    @best = Found { swaps: choice.swaps, arrangement }
  }

  if outcome.is_exhaustive or not @could_lose(choice, at_best) { return none }

  Doubt { choice, at_best }
}

fn SwapFindings.could_lose(self, choice: Choice, cost: Cost) -> Bool { choice.score(cost) < @score }

// Less change to the chapters wins with as many problems, and more has to leave fewer.
fn SwapFindings.cost_to_beat(self, choice: Choice) -> Cost {
  change: (Int, Int) = (choice.swaps.size, choice.distance)
  if change < (@score.swaps, @score.distance) { return Cost { problems: @score.problems + 1 } }
  if change > (@score.swaps, @score.distance) { return Cost { problems: @score.problems } }

  Cost { problems: @score.problems, detours: @score.moved * detours_per_move }
}

fn Choice.score(self, cost: Cost) -> Score {
  Score {
    problems: cost.problems,
    swaps: @swaps.size,
    distance: @distance,
    moved: cost.detours.ceil_div(detours_per_move),
  }
}

// Each single swap, and then each two that share no chapter, the shortest first.
fn choices_in(issue: Issue) -> List<Choice> {
  chapters = chapters_of(issue.items)
  var singles = List<Choice>(), doubles = List<Choice>()
  for distance in 1..=issue.reach {
    for at, first in chapters {
      second = chapters.get(at + distance) else break
      if first.is_pinned or second.is_pinned or are_alike(first, second) { continue }

      swap = Swap { first, second }
      for other in singles {
        if swap.overlaps(other.swaps[0]) { continue }
        doubles.push(Choice { swaps: other.swaps + [swap], distance: other.distance + distance })
      }

      singles.push(Choice { swaps: [swap], distance })
    }
  }

  singles + doubles.sorted_by(choice => choice.distance)
}

// Swapping these would change nothing that's checked.
fn are_alike(first: Item, second: Item) -> Bool {
  first.pages == second.pages and first.fits_anywhere() and second.fits_anywhere()
}
