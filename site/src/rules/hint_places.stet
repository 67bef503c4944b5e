// The moves that are worth trying for a hint, which take stranded color toward color paper.
import ./bundle { papers_of, printed_before }
import ./issue { Issue }
import ./item { Item }
import ./layout { pages_before }
import ./pins { room_for }
import ./problems { Problem, count_wrong_paper }

// A try can take a whole search, so only the shortest moves are tried.
const max_tries = 5

// `to` is a position for `Issue.move_item`, and `distance` is how many pages the item now is from
// where a color bundle wants it.
pub data Candidate { item: Item, to: Size, distance: Int }

pub fn shortest_moves(issue: Issue, unfixed: [Problem]) -> List<Candidate> {
  claim every candidate in result { is_free_to_move(candidate.item, issue) }

  var candidates = List<Candidate>()
  for at, item in issue.items {
    if is_stranded(item, unfixed) and may_suggest(item) { candidates += places_to_try(issue, at) }
  }

  candidates.sort_by(candidate => candidate.distance)
  candidates.truncate(max_tries)
  candidates
}

pub spec fn is_free_to_move(item: Item, issue: Issue) -> Bool {
  issue.items.has(item) and not (item.kind == :chapter and item.is_pinned)
}

pub fn is_stranded(item: Item, problems: [Problem]) -> Bool {
  problems.has(Problem { item_id: item.id, fault: :wrong_paper })
}

fn may_suggest(item: Item) -> Bool {
  if item.kind == :chapter { not item.is_pinned } else { item.kind != :ad }
}

// The item at this position tries the place closest to each color bundle, if the pins allow it.
// The places that they rule out on one side share a single try, at the last place allowed on that
// side, provided that it's a new place and that its color could reach color paper from there.
fn places_to_try(issue: Issue, at: Size) -> List<Candidate> {
  claim every candidate in result { candidate.item == issue.items[at] }

  room = room_for(issue.items, at)
  closest = closest_places(issue, at)
  too_early = closest.filter(place => place.to < room.first)
  too_late = closest.filter(place => place.to > room.last)
  var places = closest.filter(place => room.has(place.to))
  for (ruled_out, edge) in [(too_early, room.first), (too_late, room.last)] {
    nearest = ruled_out.min_by(place => place.distance) else continue
    is_new = edge != at and places.all(place => place.to != edge)
    if is_new and could_reach_color(issue, issue.items[at], edge) {
      places.push(Candidate { item: issue.items[at], to: edge, distance: nearest.distance })
    }
  }

  places
}

// For each color bundle, the position where the item would start closest to it.
fn closest_places(issue: Issue, at: Size) -> List<Candidate> {
  claim every candidate in result { candidate.item == issue.items[at] }

  (item, first_page) = (issue.items[at], pages_before(issue.items, at) + 1)
  others = issue.items.filter(other => other.id != item.id)
  positions = List.filled_by(others.size + 1, position => position)
  var places = List<Candidate>()
  for bundle_at, bundle in issue.bundles {
    if bundle.paper != :color { continue }

    // An opening usually takes a bundle's last pages, and leaves the first to advertisements.
    wanted = printed_before(issue.bundles, bundle_at) + bundle.pages - item.color_pages
    to = positions.min_by(position => (pages_before(others, position) - wanted).abs()) else continue
    places.push(Candidate { item, to, distance: (wanted - first_page).abs() })
  }

  places
}

// Whether the item's color would be on color paper, if it went to this position and had the right
// number of the advertisements' pages before it.
fn could_reach_color(issue: Issue, item: Item, to: Size) -> Bool {
  others = issue.items.filter(other => other.id != item.id)
  earliest = 1 + others[..to].sum(other => if other.is_movable() { 0 } else { other.pages })
  ad_pages = others.sum(other => if other.is_movable() { other.pages } else { 0 })
  papers = papers_of(issue.bundles)
  for start in earliest..=min(earliest + ad_pages, papers.size) {
    if count_wrong_paper(item, start, papers) == 0 { return true }
  }

  false
}
