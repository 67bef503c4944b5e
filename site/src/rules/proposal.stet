// Proposes advertisement moves, and holds the search's answer to what editors are promised.
import ./issue { Issue, has_same_settings }
import ./item { Item }
import ./moves { Move, describes_the_moves, list_moves }
import ./pins { check_keeps_the_ends, keeps_the_ends, keeps_the_ranks }
import ./problems { problems_in }
import ./pruning { without_needless_moves }
import ./search { Arrangement, search }
import ./swap { chapters_of }
import ./worse_paper { spares_the_color, with_worse_paper }

// `issue` is how things would be after moving the advertisements that have the ids in `moved`.
pub data Proposal { issue: Issue, moved: List<Int> }

// `is_exhaustive` is false if the search was cut short, and may have missed something better.
pub data Advice { proposal: Proposal? = none, is_exhaustive: Bool = true }

pub fn advise(issue: Issue) -> Advice {
  // Nothing is lost, added or altered, and only movable advertisements change places.
  claim if result.proposal is some(proposal) {
    is_permutation(proposal.issue.items, issue.items)
      and proposal.issue.bundles == issue.bundles
      and has_same_settings(proposal.issue, issue)
      and immovable(proposal.issue.items) == immovable(issue.items)
  }

  // The pinned advertisements at the front and the back keep their pages, and a pinned chapter its
  // rank.
  claim if result.proposal is some(proposal) { keeps_the_ends(issue, proposal.issue) }
  claim if result.proposal is some(proposal) { keeps_the_ranks(issue, proposal.issue) }

  // Something is fixed, and there's no new problem.
  claim if result.proposal is some(proposal) {
    problems_in(proposal.issue).size < problems_in(issue).size
      and every problem in problems_in(proposal.issue) { problems_in(issue).has(problem) }
  }

  // No item has more of its color pages off color paper than it had.
  claim if result.proposal is some(proposal) { spares_the_color(issue, proposal.issue) }

  // Whatever isn't listed keeps its order. Each one that's listed is an unpinned advertisement, is
  // listed once, and has no problem where it lands.
  claim if result.proposal is some(proposal) {
    moved = proposal.moved
    unlisted(proposal.issue.items, moved) == unlisted(issue.items, moved)
      and (every id in moved { moved.count(other => other == id) == 1 })
      and (every id in moved {
        any item in issue.items { item.id == id and item.kind == :ad and not item.is_pinned }
      })
      and every problem in problems_in(proposal.issue) { not moved.has(problem.item_id) }
  }

  // No proposal leaves a page unprinted.
  claim if result.proposal is some(proposal) {
    proposal.issue.items.sum(item => item.pages) <= issue.bundles.sum(bundle => bundle.pages)
  }

  // While the issue is too long, a move could push more of a chapter off the end.
  if issue.pages_over() > 0 or problems_in(issue).is_empty() { return Advice {} }

  outcome = search(issue)
  best = outcome.best else return Advice { is_exhaustive: outcome.is_exhaustive }
  Advice { proposal: checked_proposal(best, issue, issue), is_exhaustive: outcome.is_exhaustive }
}

// The advertisements move from their places in `start`, which is the present issue after any swaps.
pub fn checked_proposal(arrangement: Arrangement, start: Issue, present: Issue) -> Proposal {
  claim is_reordering(result.issue, start) and result.keeps_the_rules(start, present)
  claim every id in result.moved { result.moved.count(other => other == id) == 1 }
  claim every id in result.moved {
    any item in start.items { item.id == id and item.kind == :ad and not item.is_pinned }
  }

  claim every problem in problems_in(result.issue) { not result.moved.has(problem.item_id) }

  var proposed = start
  proposed.reorder(arrangement.order)
  found = Proposal { issue: proposed, moved: arrangement.moved }
  proposal = without_needless_moves(found, start, present)
  if not proposal.keeps_the_rules(start, present) { panic("the search broke its own rules") }

  proposal
}

// Nothing differs but the order of the items.
pub spec fn is_reordering(after: Issue, before: Issue) -> Bool {
  is_permutation(after.items, before.items)
    and after.bundles == before.bundles
    and has_same_settings(after, before)
}

pub fn Proposal.keeps_the_rules(self, start: Issue, present: Issue) -> Bool {
  is_improvement(present, @issue)
    and moves_only_ads(start, @issue)
    and check_keeps_the_ends(present, @issue)
    and lists_its_moves(start, @issue, @moved)
    and with_worse_paper(present, @issue).is_empty()
}

spec fn immovable(items: [Item]) -> [Item] {
  items.filter(item => item.kind != :ad or item.is_pinned)
}

pub spec fn unlisted(items: [Item], moved: [Int]) -> [Item] {
  items.filter(item => not moved.has(item.id))
}

fn is_improvement(before: Issue, after: Issue) -> Bool {
  (had, has) = (problems_in(before), problems_in(after))
  has.size < had.size and has.all(problem => had.has(problem))
}

fn moves_only_ads(before: Issue, after: Issue) -> Bool {
  claim if result { immovable(after.items) == immovable(before.items) }
  claim if result { chapters_of(after.items) == chapters_of(before.items) }

  proof chapters_are_immovable(before.items)
  proof chapters_are_immovable(after.items)

  after.items.filter(item => not item.is_movable())
    == before.items.filter(item => not item.is_movable())
}

proof fn chapters_are_immovable(items: [Item]) {
  claim chapters_of(items) == immovable(items).filter(item => item.kind == :chapter)
}

fn lists_its_moves(before: Issue, after: Issue, moved: [Int]) -> Bool {
  claim if result {
    unlisted(after.items, moved) == unlisted(before.items, moved)
  }

  after.items.filter(item => not moved.has(item.id))
      == before.items.filter(item => not moved.has(item.id))
    and moved.all(id => moved.count(other => other == id) == 1)
    and moved.all(id => before.items.any(item => item.id == id and item.is_movable()))
    and problems_in(after).all(problem => not moved.has(problem.item_id))
}

pub fn Proposal.moves_from(self, present: Issue) -> List<Move> {
  claim describes_the_moves(result, present, @issue, @moved)

  list_moves(present, @issue, @moved)
}
