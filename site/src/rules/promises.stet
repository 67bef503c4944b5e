// What editors are promised of every proposal, and the check that holds the search's answer to it.
//
// `present` is the issue as it stands. The advertisements move from their places in `start`, which
// is the same issue after any swaps.
import ./issue { Issue, has_same_settings }
import ./item { Item }
import ./pins { check_keeps_the_ends, keeps_the_ends, keeps_the_ranks }
import ./problems { problems_in }
import ./proposal { Proposal }
import ./swap { chapters_of }
import ./worse_paper { spares_the_color, with_worse_paper }

// These hold whether the proposal stands alone or follows swaps.
pub spec fn keeps_the_promises(proposal: Proposal, present: Issue) -> Bool {
  after = proposal.issue
  is_reordering(after, present)
    and is_all_printed(after)
    and is_improvement(present, after)
    and spares_the_color(present, after)
    and keeps_the_ends(present, after)
    and keeps_the_ranks(present, after)
    and lists_only_free_ads(proposal, present)
}

// Nothing is lost, added or altered, so nothing differs but the order of the items.
pub spec fn is_reordering(after: Issue, before: Issue) -> Bool {
  is_permutation(after.items, before.items)
    and after.bundles == before.bundles
    and has_same_settings(after, before)
}

spec fn is_all_printed(issue: Issue) -> Bool {
  issue.items.sum(item => item.pages) <= issue.bundles.sum(bundle => bundle.pages)
}

// Something is fixed, and there's no new problem.
spec fn is_improvement(before: Issue, after: Issue) -> Bool {
  problems_in(after).size < problems_in(before).size
    and every problem in problems_in(after) { problems_in(before).has(problem) }
}

// Each one that's listed is an unpinned advertisement, is listed once, and has no problem where it
// lands.
spec fn lists_only_free_ads(proposal: Proposal, present: Issue) -> Bool {
  moved = proposal.moved
  (every id in moved { moved.count(other => other == id) == 1 })
    and (every id in moved {
      any item in present.items { item.id == id and item.kind == :ad and not item.is_pinned }
    })
    and every problem in problems_in(proposal.issue) { not moved.has(problem.item_id) }
}

// Whatever isn't listed keeps its order.
pub spec fn keeps_the_order(before: [Item], after: [Item], listed: [Int]) -> Bool {
  after.filter(item => not listed.has(item.id)) == before.filter(item => not listed.has(item.id))
}

// Only unpinned advertisements change places.
pub spec fn moves_only_ads(before: Issue, after: Issue) -> Bool {
  immovable(after.items) == immovable(before.items)
}

spec fn immovable(items: [Item]) -> [Item] {
  items.filter(item => item.kind != :ad or item.is_pinned)
}

pub fn passes_the_check(proposal: Proposal, start: Issue, present: Issue) -> Bool {
  after = proposal.issue
  check_is_improvement(present, after)
    and check_moves_only_ads(start, after)
    and check_keeps_the_ends(present, after)
    and check_keeps_the_order(start.items, after.items, proposal.moved)
    and check_lists_only_free_ads(proposal, present)
    and with_worse_paper(present, after).is_empty()
}

fn check_is_improvement(before: Issue, after: Issue) -> Bool {
  claim result == is_improvement(before, after)

  (had, has) = (problems_in(before), problems_in(after))
  has.size < had.size and has.all(problem => had.has(problem))
}

fn check_lists_only_free_ads(proposal: Proposal, present: Issue) -> Bool {
  claim result == lists_only_free_ads(proposal, present)

  moved = proposal.moved
  moved.all(id => moved.count(other => other == id) == 1)
    and moved.all(id => present.items.any(item => item.id == id and item.is_movable()))
    and problems_in(proposal.issue).all(problem => not moved.has(problem.item_id))
}

pub fn check_keeps_the_order(before: [Item], after: [Item], listed: [Int]) -> Bool {
  claim result == keeps_the_order(before, after, listed)

  after.filter(item => not listed.has(item.id)) == before.filter(item => not listed.has(item.id))
}

fn check_moves_only_ads(before: Issue, after: Issue) -> Bool {
  claim result == moves_only_ads(before, after)
  claim if result { chapters_of(after.items) == chapters_of(before.items) }

  proof chapters_are_immovable(before.items)
  proof chapters_are_immovable(after.items)

  after.items.filter(item => not item.is_movable())
    == before.items.filter(item => not item.is_movable())
}

proof fn chapters_are_immovable(items: [Item]) {
  claim chapters_of(items) == immovable(items).filter(item => item.kind == :chapter)
}
