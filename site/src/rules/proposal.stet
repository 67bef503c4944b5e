// Proposes advertisement moves, and holds the search's answer to what editors are promised.
import ./issue { Issue }
import ./item { Item }
import ./layout { pages_before }
import ./problems { problems_in }
import ./search { search }

// `issue` is how things would be after moving the advertisements that have the ids in `moved`.
pub data Proposal { issue: Issue, moved: List<Int> }

// `is_exhaustive` is false if the search was cut short, and may have missed something better.
pub data Advice { proposal: Proposal? = none, is_exhaustive: Bool = true }

// `from` and `to` are page numbers, and `follows` is the title that the advertisement comes after.
pub data Move { ad: Item, from: Int, to: Int, follows: Text? }

pub fn advise(issue: Issue) -> Advice {
  // Nothing is lost, added or altered, and only movable advertisements change places.
  claim if result.proposal is some(proposal) {
    is_permutation(proposal.issue.items, issue.items)
      and proposal.issue.bundles == issue.bundles
      and proposal.issue.items.filter(item => item.kind != :ad or item.is_pinned)
        == issue.items.filter(item => item.kind != :ad or item.is_pinned)
  }

  // Something is fixed, and nothing that was right goes wrong.
  claim if result.proposal is some(proposal) {
    problems_in(proposal.issue).size < problems_in(issue).size
      and every problem in problems_in(proposal.issue) { problems_in(issue).has(problem) }
  }

  // While the issue is too long, a move could push more of a chapter off the end.
  if issue.pages_over() > 0 or problems_in(issue).is_empty() { return Advice {} }

  outcome = search(issue)
  best = outcome.best else return Advice { is_exhaustive: outcome.is_exhaustive }
  var proposed = issue
  proposed.reorder(best.order)
  if not is_improvement(issue, proposed) { panic("the search broke its own rules") }

  Advice {
    proposal: Proposal { issue: proposed, moved: best.moved },
    is_exhaustive: outcome.is_exhaustive,
  }
}

fn is_improvement(before: Issue, after: Issue) -> Bool {
  (had, has) = (problems_in(before), problems_in(after))
  after.items.filter(item => not item.is_movable())
      == before.items.filter(item => not item.is_movable())
    and has.size < had.size
    and has.all(problem => had.has(problem))
}

// The moves that lead from the present issue to this one, in the order of their new pages.
pub fn Proposal.moves_from(self, present: Issue) -> List<Move> {
  var moves = List<Move>()
  for at, ad in @issue.items {
    if not @moved.has(ad.id) { continue }
    was_at = present.position_of(ad.id) else panic("a proposal adds no items")
    moves.push(Move {
      ad,
      from: pages_before(present.items, was_at) + 1,
      to: pages_before(@issue.items, at) + 1,
      follows: @issue.items.get(at - 1)?.title,
    })
  }

  moves
}
