// Plans chapter swaps, and holds the search's answer to what editors are promised.
import ./issue { Issue }
import ./item { Item }
import ./moves { Move, list_moves, starts_on }
import ./pins { check_keeps_the_ranks, keeps_the_ends, keeps_the_ranks }
import ./problems { problems_in }
import ./proposal { advise, checked_proposal, is_reordering, unlisted }
import ./swap { Swap, chapters_of, partner_of, with_swaps }
import ./swap_search { search_swaps }
import ./worse_paper { spares_the_color }

// `issue` is how things would be after the swaps, and then moving the advertisements that have the
// ids in `moved`.
pub data SwapPlan { issue: Issue, swaps: List<Swap>, moved: List<Int> }

// `is_exhaustive` is false if the search was cut short, and may have missed something better.
pub data SwapAdvice { plan: SwapPlan? = none, is_exhaustive: Bool = true }

pub fn advise_swaps(issue: Issue) -> SwapAdvice {
  // Nothing is lost, added or altered, and all of it fits.
  claim if result.plan is some(plan) {
    is_reordering(plan.issue, issue)
      and plan.issue.items.sum(item => item.pages) <= issue.bundles.sum(bundle => bundle.pages)
  }

  // The pinned advertisements at the front and the back keep their pages.
  claim if result.plan is some(plan) { keeps_the_ends(issue, plan.issue) }

  // It leaves fewer problems than the proposal does, no new one, and no worse paper.
  claim if result.plan is some(plan) {
    problems_in(plan.issue).size < problems_in(advise(issue).proposal?.issue else issue).size
      and (every problem in problems_in(plan.issue) { problems_in(issue).has(problem) })
      and spares_the_color(issue, plan.issue)
  }

  // There are one or two swaps, each of two unpinned chapters within reach, and none is in both.
  claim if result.plan is some(plan) {
    1 <= plan.swaps.size <= 2
      and (every swap in plan.swaps { is_allowed_swap(swap, issue) })
      and if plan.swaps is [one, other] {
        every id in [one.first.id, one.second.id] { id != other.first.id and id != other.second.id }
      }
  }

  // Apart from the moved advertisements, the lineup is the present one with those swaps made. Each
  // of them is unpinned, is listed once, and has no problem where it lands.
  claim if result.plan is some(plan) {
    moved = plan.moved
    unlisted(plan.issue.items, moved)
        == unlisted(issue.items.map(item => partner_of(item, plan.swaps)), moved)
      and (every id in moved { moved.count(other => other == id) == 1 })
      and (every id in moved {
        any item in issue.items { item.id == id and item.kind == :ad and not item.is_pinned }
      })
      and every problem in problems_in(plan.issue) { not moved.has(problem.item_id) }
  }

  // However the swaps are described, no chapter ends up out of reach of its present rank, a pinned
  // one keeps its rank, and whatever isn't listed keeps its order.
  claim if result.plan is some(plan) {
    keeps_chapters_near(issue, plan.issue)
      and keeps_the_ranks(issue, plan.issue)
      and unlisted(plan.issue.items, plan.listed()) == unlisted(issue.items, plan.listed())
  }

  if issue.pages_over() > 0 { return SwapAdvice {} }

  unfixed = problems_in(advise(issue).proposal?.issue else issue).size
  if unfixed == 0 { return SwapAdvice {} }

  findings = search_swaps(issue, unfixed)
  best = findings.best else return SwapAdvice { is_exhaustive: findings.is_exhaustive }
  proposal = checked_proposal(best.arrangement, with_swaps(issue, best.swaps), issue)
  plan = SwapPlan { issue: proposal.issue, swaps: best.swaps, moved: proposal.moved }
  if not plan.keeps_the_rules(issue, unfixed) { panic("the search broke its own rules") }

  SwapAdvice { plan, is_exhaustive: findings.is_exhaustive }
}

spec fn is_allowed_swap(swap: Swap, issue: Issue) -> Bool {
  chapters = issue.items.filter(item => item.kind == :chapter)
  not swap.first.is_pinned and not swap.second.is_pinned and any first, one in chapters {
    any second, other in chapters {
      one == swap.first and other == swap.second and 1 <= second - first <= issue.reach
    }
  }
}

spec fn keeps_chapters_near(before: Issue, after: Issue) -> Bool {
  every was, item in chapters_of(before.items) {
    every now, other in chapters_of(after.items) {
      if other.id == item.id { (now - was).abs() <= before.reach }
    }
  }
}

// The rules that a plan has beyond those of a proposal.
fn SwapPlan.keeps_the_rules(self, present: Issue, unfixed: Int) -> Bool {
  problems_in(@issue).size < unfixed
    and may_swap(@swaps, present)
    and are_in_order(@issue.items, present.items.map(item => partner_of(item, @swaps)), @moved)
    and are_in_order(@issue.items, present.items, @listed())
    and check_keeps_chapters_near(present, @issue)
    and check_keeps_the_ranks(present, @issue)
}

fn may_swap(swaps: [Swap], issue: Issue) -> Bool {
  match swaps {
    [only] => check_is_allowed_swap(only, issue)
    [one, other] => check_is_allowed_swap(one, issue)
      and check_is_allowed_swap(other, issue)
      and not one.overlaps(other)
    else => false
  }
}

fn check_is_allowed_swap(swap: Swap, issue: Issue) -> Bool {
  claim if result { is_allowed_swap(swap, issue) }

  chapters = chapters_of(issue.items)
  first = chapters.find(swap.first) else return false
  second = chapters.find(swap.second) else return false
  1 <= second - first <= issue.reach and not swap.first.is_pinned and not swap.second.is_pinned
}

fn are_in_order(after: [Item], before: [Item], listed: [Int]) -> Bool {
  claim result == (unlisted(after, listed) == unlisted(before, listed))

  after.filter(item => not listed.has(item.id)) == before.filter(item => not listed.has(item.id))
}

fn check_keeps_chapters_near(before: Issue, after: Issue) -> Bool {
  claim result == keeps_chapters_near(before, after)

  chapters = chapters_of(after.items)
  for was, item in chapters_of(before.items) {
    for now, other in chapters {
      if other.id == item.id and (now - was).abs() > before.reach { return false }
    }
  }

  true
}

// The ids of the swapped chapters, pair by pair, and then of the moved advertisements.
pub fn SwapPlan.listed(self) -> List<Int> {
  @swaps.flat_map(swap => [swap.first.id, swap.second.id]) + @moved
}

// The swapped chapters, pair by pair, and then the advertisements in the order of their new pages.
pub fn SwapPlan.moves_from(self, present: Issue) -> List<Move> {
  claim is_permutation(
    result.map(move => move.item),
    @issue.items.filter(item => @listed().has(item.id)),
  )
  claim every move in result {
    starts_on(move.from, move.item, present) and starts_on(move.to, move.item, @issue)
  }

  swapped = @listed()[..@swaps.size * 2]
  list_moves(present, @issue, @listed())
    .sorted_by(move => swapped.find(move.item.id) else swapped.size)
}
