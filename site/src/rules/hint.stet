// Advertisements shift a chapter by only a few pages. If a color opening is further than that from
// color paper, this looks for a place in the running order that would bring it close enough.
import ./hint_places { Candidate, is_free_to_move, is_stranded, shortest_moves }
import ./issue { Issue }
import ./item { Item }
import ./outlook { Outlook }
import ./pins { check_keeps_the_ends, check_keeps_the_ranks, keeps_the_ends, keeps_the_ranks }
import ./problems { Problem, problems_in }
import ./proposal { advise }
import ./survey { Survey }
import ./worse_paper { loses_color, with_worse_paper }

// A search that's cut short has used all of its effort, and the page waits for it.
const max_long_searches = 2

// `to` is a position for `Issue.move_item`, and `problems_left` is how many there would be after
// both this move and the next proposal. `spoils` has the items that would then have a new one,
// and `worsens` any others that would have more color on newsprint.
pub data Hint {
  item: Item,
  to: Size,
  follows: Text?,
  problems_left: Size,
  spoils: List<Item>,
  worsens: List<Item>,
}

// The issue after a candidate's move. No proposal can leave it fewer problems than `at_best`. Of
// two that leave as many, the lower `tie_break` wins, which is the shorter move.
data Trial { candidate: Candidate, tie_break: Size, issue: Issue, at_best: Int }

// `searches` lets a test limit the work without a clock.
data HintFindings { hint: Hint? = none, searches: Int = 0 }

// `unfixed` has the problems that advertisements alone would leave.
pub fn hint_for(issue: Issue, unfixed: [Problem]) -> Hint? {
  claim if result is some(hint) { is_worth_following(hint, issue, unfixed) }
  claim if result is some(hint) { is_free_to_move(hint.item, issue) }
  claim if result is some(hint) {
    moved = issue.with_move(hint.item.id, hint.to)
    keeps_the_ends(issue, moved) and keeps_the_ranks(issue, moved)
  }

  hint = try look_for_hint(issue, unfixed).hint
  moved = issue.with_move(hint.item.id, hint.to)
  if not (check_keeps_the_ends(issue, moved) and check_keeps_the_ranks(issue, moved)) {
    panic("the hint moved what's pinned")
  }

  hint
}

// An editor who moves the item, and then accepts any proposal, finds its color on color paper.
// There are as many problems left as the hint said, and fewer than without it. It warned of just
// the items that have a new one, or worse paper.
spec fn is_worth_following(hint: Hint, issue: Issue, unfixed: [Problem]) -> Bool {
  moved = issue.with_move(hint.item.id, hint.to)
  finished = advise(moved).applied_to(moved)
  left = problems_in(finished)
  not left.has(Problem { item_id: hint.item.id, fault: :wrong_paper })
    and left.size == hint.problems_left
    and left.size < unfixed.size
    and gives_fair_warning(hint, issue, finished)
}

spec fn gives_fair_warning(hint: Hint, issue: Issue, finished: Issue) -> Bool {
  opaque

  every was, item in issue.items {
    is_spoiled = any problem in problems_in(finished) {
      problem.item_id == item.id and not problems_in(issue).has(problem)
    }

    hint.spoils.has(item) == is_spoiled
      and hint.worsens.has(item) == (loses_color(issue, was, finished) and not is_spoiled)
  }
}

// Searches the most promising trials first, and stops once none of the rest could win.
fn look_for_hint(issue: Issue, unfixed: [Problem]) -> HintFindings {
  claim if result.hint is some(hint) { is_worth_following(hint, issue, unfixed) }
  claim if result.hint is some(hint) { is_free_to_move(hint.item, issue) }

  var findings = HintFindings {}, long_searches = 0
  var to_beat: (Int, Int) = (unfixed.size, 0)
  for trial in trials_of(issue, shortest_moves(issue, unfixed)) {
    invariant to_beat <= (unfixed.size, 0)
    invariant if findings.hint is some(hint) { is_worth_following(hint, issue, unfixed) }
    invariant if findings.hint is some(hint) { is_free_to_move(hint.item, issue) }

    if (trial.at_best, trial.tie_break) >= to_beat or long_searches == max_long_searches { break }

    advice = advise(trial.issue)
    findings.searches += 1
    if not advice.is_exhaustive { long_searches += 1 }

    finished = advice.applied_to(trial.issue)
    left = problems_in(finished)
    score: (Int, Int) = (left.size, trial.tie_break)
    if score < to_beat and not is_stranded(trial.candidate.item, left) {
      to_beat = score
      findings.hint = trial.hint(issue, finished)
    }
  }

  findings
}

fn trials_of(issue: Issue, candidates: [Candidate]) -> List<Trial> {
  claim every trial in result { candidates.has(trial.candidate) }
  claim every trial in result {
    identical(trial.issue, issue.with_move(trial.candidate.item.id, trial.candidate.to))
  }

  var trials = List<Trial>()
  for tie_break, candidate in candidates {
    moved = issue.with_move(candidate.item.id, candidate.to)
    least = Outlook(Survey(moved)).least_cost(0) else panic("moving no ads adds no problem")
    trials.push(Trial { candidate, tie_break, issue: moved, at_best: least.problems })
  }

  trials.sorted_by(trial => trial.at_best)
}

fn Trial.hint(self, present: Issue, finished: Issue) -> Hint {
  claim gives_fair_warning(result, present, finished)

  (had, left) = (problems_in(present), problems_in(finished))
  spoils = present.items.filter(
    item => left.any(problem => problem.item_id == item.id and not had.has(problem))
  )

  Hint {
    item: @candidate.item,
    to: @candidate.to,
    follows: @issue.items.get(@candidate.to - 1)?.title,
    problems_left: left.size,
    spoils,
    worsens: with_worse_paper(present, finished).filter(item => not spoils.has(item)),
  }
}
