import ./drawn { issue_for_hints, with_pinned_ends }
import ./helpers { has_the_same_pins }

test "an item's room has just the places that keep the pinned ends and ranks" {
  for seed in 0..200 {
    issue = with_pinned_ends(issue_for_hints(u64(seed)), seed)
    for at, item in issue.items {
      if not may_suggest(item) { continue }
      for to in 0..issue.items.size {
        moved = issue.with_move(item.id, to)
        expect room_for(issue.items, at).has(to) == has_the_same_pins(issue, moved)
      }
    }
  }
}
