// Proposes advertisement moves, and holds the search's answer to what editors are promised.
import ./issue { Issue }
import ./problems { problems_in }
import ./search { search }

// `issue` is how things would be after moving the advertisements that have the ids in `moved`.
pub data Proposal { issue: Issue, moved: List<Int> }

// `is_exhaustive` is false if the search was cut short, and may have missed something better.
pub data Advice { proposal: Proposal? = none, is_exhaustive: Bool = true }

pub fn advise(issue: Issue) -> Advice {
  // Nothing is lost, added or altered, and only movable advertisements change places.
  claim if result.proposal is some(proposal) {
    is_permutation(proposal.issue.items, issue.items)
      and proposal.issue.bundles == issue.bundles
      and proposal.issue.items.filter(item => item.kind != :ad or item.is_pinned)
        == issue.items.filter(item => item.kind != :ad or item.is_pinned)
  }

  // Something is fixed, and nothing that was right goes wrong.
  claim if result.proposal is some(proposal) {
    problems_in(proposal.issue).size < problems_in(issue).size
      and every problem in problems_in(proposal.issue) { problems_in(issue).has(problem) }
  }

  // While the issue is too long, a move could push more of a chapter off the end.
  if issue.pages_over() > 0 or problems_in(issue).is_empty() { return Advice {} }

  outcome = search(issue)
  best = outcome.best else return Advice { is_exhaustive: outcome.is_exhaustive }
  var proposed = issue
  proposed.reorder(best.order)
  if not is_improvement(issue, proposed) { panic("the search broke its own rules") }

  Advice {
    proposal: Proposal { issue: proposed, moved: best.moved },
    is_exhaustive: outcome.is_exhaustive,
  }
}

fn is_improvement(before: Issue, after: Issue) -> Bool {
  (had, has) = (problems_in(before), problems_in(after))
  after.items.filter(item => not item.is_movable())
      == before.items.filter(item => not item.is_movable())
    and has.size < had.size
    and has.all(problem => had.has(problem))
}
