// Proposes advertisement moves. The search isn't proved, so its answer is checked first.
import ./issue { Issue }
import ./moves { Move, describes_the_moves, list_moves }
import ./problems { problems_in }
import ./promises {
  is_reordering, keeps_the_order, keeps_the_promises, moves_only_ads, passes_the_check,
}
import ./pruning { without_needless_moves }
import ./search { Arrangement, search }

// `issue` is how things would be after moving the advertisements that have the ids in `moved`.
pub data Proposal { issue: Issue, moved: List<Int> }

// `is_exhaustive` is false if the search was cut short, and may have missed something better.
pub data Advice { proposal: Proposal? = none, is_exhaustive: Bool = true }

pub fn advise(issue: Issue) -> Advice {
  claim if result.proposal is some(proposal) { keeps_the_promises(proposal, issue) }
  claim if result.proposal is some(proposal) { moves_only_ads(issue, proposal.issue) }
  claim if result.proposal is some(proposal) {
    keeps_the_order(issue.items, proposal.issue.items, proposal.moved)
  }

  // While the issue is too long, a move could push more of a chapter off the end.
  if issue.pages_over() > 0 or problems_in(issue).is_empty() { return Advice {} }

  outcome = search(issue)
  best = outcome.best else return Advice { is_exhaustive: outcome.is_exhaustive }
  Advice { proposal: checked_proposal(best, issue, issue), is_exhaustive: outcome.is_exhaustive }
}

// The advertisements move from their places in `start`, which is the present issue after any swaps.
pub fn checked_proposal(arrangement: Arrangement, start: Issue, present: Issue) -> Proposal {
  claim is_reordering(result.issue, start) and passes_the_check(result, start, present)

  var proposed = start
  proposed.reorder(arrangement.order)
  found = Proposal { issue: proposed, moved: arrangement.moved }
  proposal = without_needless_moves(found, start, present)
  if not passes_the_check(proposal, start, present) { panic("the search broke its own rules") }

  proposal
}

// The issue after its proposal, or as it is if there's none.
pub fn Advice.applied_to(self, issue: Issue) -> Issue {
  claim if @proposal is some(proposal) { identical(result, proposal.issue) }
  claim if @proposal is none { identical(result, issue) }

  @proposal?.issue else issue
}

pub fn Proposal.moves_from(self, present: Issue) -> List<Move> {
  claim describes_the_moves(result, present, @issue, @moved)

  list_moves(present, @issue, @moved)
}
