import ./problems { problems_in }
import ./proposal { advise }
import ./standing { is_passed }

test "the sample's reach is 3" { expect sample_issue().reach == 3 }

test "the sample is numbered from 1" { expect sample_issue().first_page_number == 1 }

test "the sample has four problems, which two moves fix" {
  issue = sample_issue()
  expect issue.items.count(item => item.kind == :chapter) == 20
  expect (issue.ordered_pages(), issue.printed_pages()) == (408, 408)
  expect problems_in(issue).size == 4

  advice = advise(issue)
  proposal = advice.proposal else panic("there's no proposal")
  expect advice.is_exhaustive and is_passed(proposal.issue) and proposal.moved.size == 2
}
