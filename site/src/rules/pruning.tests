import ./drawn { crowded_weekly }
import ./proposal { advise }

test "a weekly with 20 advertisements isn't told to move one for nothing" {
  proposal = advise(crowded_weekly(7, 4)).proposal else panic("there's no proposal")
  expect problems_in(proposal.issue).size == 1
  expect proposal.moved.size <= 7
}

test "no advertisement can be struck from a proposal without leaving more problems" {
  set_time_limit(120s)
  issue = crowded_weekly(u64(each(0..12)), each(8, 24))
  proposal = advise(issue).proposal else panic("there's no proposal")
  expect proposal.moved.filter(id => could_stay(id, issue, proposal)) == []
}

// Whether some place for this advertisement makes a proposal that's as good, and needn't list it.
fn could_stay(id: Int, issue: Issue, proposal: Proposal) -> Bool {
  others = proposal.moved.filter(other => other != id)
  for to in 0..issue.items.size {
    var changed = copy proposal.issue
    changed.move_item(id, to)
    is_allowed = passes_the_check(Proposal { issue: changed, moved: others }, issue, issue)
    if is_allowed and problems_in(changed).size <= problems_in(proposal.issue).size { return true }
  }

  false
}
