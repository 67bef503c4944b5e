// Plans chapter swaps, and holds the search's answer to what editors are promised.
import ./issue { Issue }
import ./moves { Move, list_moves, starts_on }
import ./pins { check_keeps_the_ranks }
import ./problems { problems_in }
import ./promises { check_keeps_the_order, keeps_the_order, keeps_the_promises }
import ./proposal { Proposal, advise, checked_proposal }
import ./swap { Swap, chapters_of, partner_of, with_swaps }
import ./swap_search { search_swaps }

// The proposal moves advertisements once the swaps are made, so its issue is the finished one.
pub data SwapPlan { swaps: List<Swap>, proposal: Proposal }

// `is_exhaustive` is false if the search was cut short, and may have missed something better.
pub data SwapAdvice { plan: SwapPlan? = none, is_exhaustive: Bool = true }

pub fn advise_swaps(issue: Issue) -> SwapAdvice {
  claim if result.plan is some(plan) { keeps_the_promises(plan.proposal, issue) }

  // It leaves fewer problems than the advertisements alone do.
  claim if result.plan is some(plan) {
    problems_in(plan.proposal.issue).size < problems_in(advise(issue).applied_to(issue)).size
  }

  // There are one or two swaps, each of two unpinned chapters within reach, and none is in both.
  claim if result.plan is some(plan) {
    1 <= plan.swaps.size <= 2
      and (every swap in plan.swaps { is_allowed_swap(swap, issue) })
      and if plan.swaps is [one, other] {
        every id in [one.first.id, one.second.id] { id != other.first.id and id != other.second.id }
      }
  }

  // Apart from the moved advertisements, the lineup is the present one with those swaps made.
  claim if result.plan is some(plan) {
    swapped = issue.items.map(item => partner_of(item, plan.swaps))
    keeps_the_order(swapped, plan.proposal.issue.items, plan.proposal.moved)
  }

  // However the swaps are described, no chapter ends up out of reach of its present rank, and
  // whatever isn't listed keeps its order.
  claim if result.plan is some(plan) {
    keeps_chapters_near(issue, plan.proposal.issue)
      and keeps_the_order(issue.items, plan.proposal.issue.items, plan.listed())
  }

  if issue.pages_over() > 0 { return SwapAdvice {} }

  unfixed = problems_in(advise(issue).applied_to(issue)).size
  if unfixed == 0 { return SwapAdvice {} }

  findings = search_swaps(issue, unfixed)
  best = findings.best else return SwapAdvice { is_exhaustive: findings.is_exhaustive }
  proposal = checked_proposal(best.arrangement, with_swaps(issue, best.swaps), issue)
  plan = SwapPlan { swaps: best.swaps, proposal }
  if not plan.passes_the_check(issue, unfixed) { panic("the search broke its own rules") }

  SwapAdvice { plan, is_exhaustive: findings.is_exhaustive }
}

spec fn is_allowed_swap(swap: Swap, issue: Issue) -> Bool {
  chapters = issue.items.filter(item => item.kind == :chapter)
  not swap.first.is_pinned and not swap.second.is_pinned and any first, one in chapters {
    any second, other in chapters {
      one == swap.first and other == swap.second and 1 <= second - first <= issue.reach
    }
  }
}

spec fn keeps_chapters_near(before: Issue, after: Issue) -> Bool {
  every was, item in chapters_of(before.items) {
    every now, other in chapters_of(after.items) {
      if other.id == item.id { (now - was).abs() <= before.reach }
    }
  }
}

// Its proposal has passed a check of its own, so these are just the rules for swaps.
fn SwapPlan.passes_the_check(self, present: Issue, unfixed: Int) -> Bool {
  after = @proposal.issue
  swapped = present.items.map(item => partner_of(item, @swaps))
  problems_in(after).size < unfixed
    and may_swap(@swaps, present)
    and check_keeps_the_order(swapped, after.items, @proposal.moved)
    and check_keeps_the_order(present.items, after.items, @listed())
    and check_keeps_chapters_near(present, after)
    and check_keeps_the_ranks(present, after)
}

fn may_swap(swaps: [Swap], issue: Issue) -> Bool {
  match swaps {
    [only] => check_is_allowed_swap(only, issue)
    [one, other] => check_is_allowed_swap(one, issue)
      and check_is_allowed_swap(other, issue)
      and not one.overlaps(other)
    else => false
  }
}

fn check_is_allowed_swap(swap: Swap, issue: Issue) -> Bool {
  claim if result { is_allowed_swap(swap, issue) }

  chapters = chapters_of(issue.items)
  first = chapters.find(swap.first) else return false
  second = chapters.find(swap.second) else return false
  1 <= second - first <= issue.reach and not swap.first.is_pinned and not swap.second.is_pinned
}

fn check_keeps_chapters_near(before: Issue, after: Issue) -> Bool {
  claim result == keeps_chapters_near(before, after)

  chapters = chapters_of(after.items)
  for was, item in chapters_of(before.items) {
    for now, other in chapters {
      if other.id == item.id and (now - was).abs() > before.reach { return false }
    }
  }

  true
}

// The ids of the swapped chapters, pair by pair, and then of the moved advertisements.
pub fn SwapPlan.listed(self) -> List<Int> {
  @swaps.flat_map(swap => [swap.first.id, swap.second.id]) + @proposal.moved
}

// The swapped chapters, pair by pair, and then the advertisements in the order of their new pages.
pub fn SwapPlan.moves_from(self, present: Issue) -> List<Move> {
  claim is_permutation(
    result.map(move => move.item),
    @proposal.issue.items.filter(item => @listed().has(item.id)),
  )
  claim every move in result {
    starts_on(move.from, move.item, present) and starts_on(move.to, move.item, @proposal.issue)
  }

  swapped = @listed()[..@swaps.size * 2]
  list_moves(present, @proposal.issue, @listed())
    .sorted_by(move => swapped.find(move.item.id) else swapped.size)
}
