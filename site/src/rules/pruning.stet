// A search that's cut short can move more advertisements than it needs to. This puts those back.
import ./issue { Issue }
import ./problems { problems_in }
import ./promises { is_reordering, passes_the_check }
import ./proposal { Proposal }

pub fn without_needless_moves(proposal: Proposal, start: Issue, present: Issue) -> Proposal {
  claim is_reordering(result.issue, proposal.issue)

  var shortest = proposal
  while with_one_move_less(shortest, start, present) is some(shorter) { shortest = shorter }

  shortest
}

// Puts back one advertisement, if that leaves no more problems.
fn with_one_move_less(proposal: Proposal, start: Issue, present: Issue) -> Proposal? {
  problem_count = problems_in(proposal.issue).size
  for id in proposal.moved {
    for to in places_to_put_back(id, proposal, start) {
      var shorter = Proposal { ..proposal, moved: proposal.moved.filter(other => other != id) }
      shorter.issue.move_item(id, to)
      if problems_in(shorter.issue).size <= problem_count
          and passes_the_check(shorter, start, present) {
        return shorter
      }
    }
  }

  none
}

// The positions at which a moved advertisement would follow the same unmoved items as it does now.
// There are several if others have been moved to where it was.
fn places_to_put_back(id: Int, proposal: Proposal, start: Issue) -> List<Size> {
  was_at = start.position_of(id) else panic("a proposal adds no items")
  wanted = start.items[..was_at].count(item => not proposal.moved.has(item.id))
  others = proposal.issue.items.filter(item => item.id != id)
  var places = List<Size>(), passed = 0
  for to in 0..=others.size {
    if passed == wanted { places.push(to) }
    if others.get(to) is some(item) and not proposal.moved.has(item.id) { passed += 1 }
  }

  places
}
