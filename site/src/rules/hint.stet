// Advertisements shift a chapter by only a few pages. If a color opening is further than that from
// color paper, this looks for a place in the running order that would bring it within their reach.
import ./bundle { papers_of, printed_before }
import ./issue { Issue }
import ./item { Item }
import ./layout { pages_before }
import ./lineup { Placed, lineup_of }
import ./outlook { Outlook }
import ./pins {
  check_keeps_the_ends, check_keeps_the_ranks, keeps_the_ends, keeps_the_ranks, room_for,
}
import ./problems { Problem, count_wrong_paper, problems_in }
import ./proposal { advise }
import ./survey { Survey }
import ./worse_paper { loses_color, with_worse_paper }

// A try can take a whole search, so only the shortest moves are tried.
const max_tries = 5

// A search that's cut short has used all of its effort, and the page waits for it.
const max_long_searches = 2

// `to` is a position for `Issue.move_item`, and `problems_left` is how many there would be after
// both this move and the next proposal. `spoils` has the items that would then have a new one,
// and `worsens` any others that would have more color on newsprint.
pub data Hint {
  item: Item,
  to: Size,
  follows: Text?,
  problems_left: Size,
  spoils: List<Item>,
  worsens: List<Item>,
}

data Candidate { item: Item, to: Size, distance: Int }

// The issue after a candidate's move. No proposal can leave it fewer problems than `at_best`. Of
// two that leave as many, the lower `tie_break` wins, which is the shorter move.
data Trial { candidate: Candidate, tie_break: Size, issue: Issue, at_best: Int }

// `searches` lets a test limit the work without a clock.
data HintFindings { hint: Hint? = none, searches: Int = 0 }

// `unfixed` has the problems that advertisements alone would leave.
pub fn hint_for(issue: Issue, unfixed: [Problem]) -> Hint? {
  claim if result is some(hint) { is_worth_following(hint, issue, unfixed) }
  claim if result is some(hint) { is_free_to_move(hint.item, issue) }
  claim if result is some(hint) {
    moved = with_move(issue, hint.item.id, hint.to)
    keeps_the_ends(issue, moved) and keeps_the_ranks(issue, moved)
  }

  hint = try look_for_hint(issue, unfixed).hint
  moved = with_move(issue, hint.item.id, hint.to)
  if not (check_keeps_the_ends(issue, moved) and check_keeps_the_ranks(issue, moved)) {
    panic("the hint moved what's pinned")
  }

  hint
}

spec fn is_free_to_move(item: Item, issue: Issue) -> Bool {
  issue.items.has(item) and not (item.kind == :chapter and item.is_pinned)
}

// An editor who moves the item, and then accepts any proposal, finds its color on color paper.
// There are as many problems left as the hint said, and fewer than without it. It warned of just
// the items that have a new one, or worse paper.
spec fn is_worth_following(hint: Hint, issue: Issue, unfixed: [Problem]) -> Bool {
  moved = with_move(issue, hint.item.id, hint.to)
  finished = advise(moved).applied_to(moved)
  left = problems_in(finished)
  not left.has(Problem { item_id: hint.item.id, fault: :wrong_paper })
    and left.size == hint.problems_left
    and left.size < unfixed.size
    and gives_fair_warning(hint, issue, finished)
}

spec fn gives_fair_warning(hint: Hint, issue: Issue, finished: Issue) -> Bool {
  opaque

  every was, item in issue.items {
    is_spoiled = any problem in problems_in(finished) {
      problem.item_id == item.id and not problems_in(issue).has(problem)
    }

    hint.spoils.has(item) == is_spoiled
      and hint.worsens.has(item) == (loses_color(issue, was, finished) and not is_spoiled)
  }
}

fn with_move(take issue: Issue, id: Int, to: Size) -> Issue {
  issue.move_item(id, to)
  issue
}

// Searches the most promising trials first, and stops once none of the rest could win.
fn look_for_hint(issue: Issue, unfixed: [Problem]) -> HintFindings {
  claim if result.hint is some(hint) { is_worth_following(hint, issue, unfixed) }
  claim if result.hint is some(hint) { is_free_to_move(hint.item, issue) }

  var findings = HintFindings {}, long_searches = 0
  var to_beat: (Int, Int) = (unfixed.size, 0)
  for trial in trials_of(issue, shortest_moves(issue, unfixed)) {
    invariant to_beat <= (unfixed.size, 0)
    invariant if findings.hint is some(hint) { is_worth_following(hint, issue, unfixed) }
    invariant if findings.hint is some(hint) { is_free_to_move(hint.item, issue) }

    if (trial.at_best, trial.tie_break) >= to_beat or long_searches == max_long_searches { break }

    prove is_free_to_move(trial.candidate.item, issue)
    prove identical(trial.issue, with_move(issue, trial.candidate.item.id, trial.candidate.to))

    advice = advise(trial.issue)
    findings.searches += 1
    if not advice.is_exhaustive { long_searches += 1 }

    finished = advice.applied_to(trial.issue)
    left = problems_in(finished)
    score: (Int, Int) = (left.size, trial.tie_break)
    if score < to_beat and not is_stranded(trial.candidate.item, left) {
      to_beat = score
      findings.hint = trial.hint(issue, finished)
    }
  }

  findings
}

fn is_stranded(item: Item, problems: [Problem]) -> Bool {
  problems.has(Problem { item_id: item.id, fault: :wrong_paper })
}

fn may_suggest(item: Item) -> Bool {
  if item.kind == :chapter { not item.is_pinned } else { item.kind != :ad }
}

fn shortest_moves(issue: Issue, unfixed: [Problem]) -> List<Candidate> {
  claim every candidate in result { is_free_to_move(candidate.item, issue) }

  var candidates = List<Candidate>()
  for at, placed in lineup_of(issue) {
    if is_stranded(placed.item, unfixed) and may_suggest(placed.item) {
      candidates += within_the_pins(issue, at, places_near_color(issue, placed))
    }
  }

  candidates.sort_by(candidate => candidate.distance)
  candidates.truncate(max_tries)
  candidates
}

// For each color bundle, the position where the item would start closest to it.
fn places_near_color(issue: Issue, placed: Placed) -> List<Candidate> {
  claim every candidate in result { candidate.item == placed.item }

  others = issue.items.filter(item => item.id != placed.item.id)
  positions = List.filled_by(others.size + 1, at => at)
  var candidates = List<Candidate>()
  for at, bundle in issue.bundles {
    if bundle.paper != :color { continue }

    // An opening usually takes a bundle's last pages, and leaves the first to advertisements.
    wanted = printed_before(issue.bundles, at) + bundle.pages - placed.item.color_pages
    to = positions.min_by(position => (pages_before(others, position) - wanted).abs()) else continue
    candidates.push(Candidate {
      item: placed.item,
      to,
      distance: (wanted - placed.first_page).abs(),
    })
  }

  candidates
}

// Leaves out the places that pins rule out for the item at this position. The nearest one that they
// leave is tried instead, unless that would waste a try.
fn within_the_pins(issue: Issue, at: Size, places: [Candidate]) -> List<Candidate> {
  claim every candidate in result {
    any place in places { candidate.item == place.item }
  }

  room = room_for(issue.items, at)
  var kept = places.filter(place => room.has(place.to))
  for edge in [room.first, room.last] {
    if edge == at or kept.any(place => place.to == edge) { continue }

    beyond = places.filter(place => place.to.clamp(room.first, room.last) == edge)
    if beyond.min_by(place => place.distance) is some(place)
        and could_reach_color(issue, place.item, edge) {
      kept.push(Candidate { ..place, to: edge })
    }
  }

  kept
}

// Whether the item's color would be on color paper, if it went to this position and had the right
// number of the advertisements' pages before it.
fn could_reach_color(issue: Issue, item: Item, to: Size) -> Bool {
  others = issue.items.filter(other => other.id != item.id)
  earliest = 1 + others[..to].sum(other => if other.is_movable() { 0 } else { other.pages })
  ad_pages = others.sum(other => if other.is_movable() { other.pages } else { 0 })
  papers = papers_of(issue.bundles)
  for start in earliest..=min(earliest + ad_pages, papers.size) {
    if count_wrong_paper(item, start, papers) == 0 { return true }
  }

  false
}

fn trials_of(issue: Issue, candidates: [Candidate]) -> List<Trial> {
  claim every trial in result { candidates.has(trial.candidate) }
  claim every trial in result {
    identical(trial.issue, with_move(issue, trial.candidate.item.id, trial.candidate.to))
  }

  var trials = List<Trial>()
  for tie_break, candidate in candidates {
    moved = with_move(issue, candidate.item.id, candidate.to)
    least = Outlook(Survey(moved)).least_cost(0) else panic("moving no ads adds no problem")
    trials.push(Trial { candidate, tie_break, issue: moved, at_best: least.problems })
  }

  trials.sorted_by(trial => trial.at_best)
}

fn Trial.hint(self, present: Issue, finished: Issue) -> Hint {
  claim gives_fair_warning(result, present, finished)

  (had, left) = (problems_in(present), problems_in(finished))
  spoils = present.items.filter(
    item => left.any(problem => problem.item_id == item.id and not had.has(problem))
  )

  Hint {
    item: @candidate.item,
    to: @candidate.to,
    follows: @issue.items.get(@candidate.to - 1)?.title,
    problems_left: left.size,
    spoils,
    worsens: with_worse_paper(present, finished).filter(item => not spoils.has(item)),
  }
}
