// Advertisements shift a chapter by only a few pages. If a color opening is further than that from
// color paper, this looks for a place in the running order that would bring it within their reach.
import ./bundle { printed_before }
import ./issue { Issue }
import ./item { Item }
import ./layout { pages_before }
import ./lineup { Placed, lineup_of }
import ./problems { Problem, problems_in }
import ./proposal { advise }

// Each try is a whole search, so only the shortest moves are tried.
const max_tries = 5

// `to` is a position for `Issue.move_item`, and `problems_left` is how many there would be after
// both this move and the next proposal.
pub data Hint { item: Item, to: Size, follows: Text?, problems_left: Size }

data Candidate { item: Item, to: Size, distance: Int }

// `unfixed` has the problems that advertisements alone would leave. A hint has to leave fewer.
pub fn hint_for(issue: Issue, unfixed: [Problem]) -> Hint? {
  var candidates = List<Candidate>()
  for placed in lineup_of(issue) {
    is_stranded = unfixed.has(Problem { item_id: placed.item.id, fault: :wrong_paper })
    if is_stranded and placed.item.kind != :ad { candidates += places_near_color(issue, placed) }
  }

  candidates.sort_by(candidate => candidate.distance)
  candidates.truncate(max_tries)
  hints = candidates.map(candidate => try_out(issue, candidate))
  best = try hints.min_by(hint => hint.problems_left)
  if best.problems_left < unfixed.size { best } else { none }
}

// For each color bundle, the position where the item would start closest to it.
fn places_near_color(issue: Issue, placed: Placed) -> List<Candidate> {
  others = issue.items.filter(item => item.id != placed.item.id)
  positions = List.filled_by(others.size + 1, at => at)
  var candidates = List<Candidate>()
  for at, bundle in issue.bundles {
    if bundle.paper != :color { continue }

    // An opening usually takes a bundle's last pages, and leaves the first to advertisements.
    wanted = printed_before(issue.bundles, at) + bundle.pages - placed.item.color_pages
    to = positions.min_by(position => (pages_before(others, position) - wanted).abs()) else continue
    candidates.push(Candidate {
      item: placed.item,
      to,
      distance: (wanted - placed.first_page).abs(),
    })
  }

  candidates
}

fn try_out(take issue: Issue, candidate: Candidate) -> Hint {
  issue.move_item(candidate.item.id, candidate.to)
  advice = advise(issue)
  Hint {
    item: candidate.item,
    to: candidate.to,
    follows: issue.items.get(candidate.to - 1)?.title,
    problems_left: problems_in(advice.proposal?.issue else issue).size,
  }
}
