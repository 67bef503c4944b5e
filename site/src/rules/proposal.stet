// Proposes advertisement moves, and holds the search's answer to what editors are promised.
import ./bundle { Paper, papers_of }
import ./issue { Issue, has_same_settings }
import ./item { Item }
import ./layout { pages_before, start_pages }
import ./pins { check_keeps_the_ends, keeps_the_ends, keeps_the_ranks }
import ./problems { count_wrong_paper, problems_in }
import ./search { Arrangement, search }
import ./swap { chapters_of }

// `issue` is how things would be after moving the advertisements that have the ids in `moved`.
pub data Proposal { issue: Issue, moved: List<Int> }

// `is_exhaustive` is false if the search was cut short, and may have missed something better.
pub data Advice { proposal: Proposal? = none, is_exhaustive: Bool = true }

// `from` and `to` are folios, and `follows` is the title that the item comes after.
pub data Move { item: Item, from: Int, to: Int, follows: Text? }

pub fn advise(issue: Issue) -> Advice {
  // Nothing is lost, added or altered, and only movable advertisements change places.
  claim if result.proposal is some(proposal) {
    is_permutation(proposal.issue.items, issue.items)
      and proposal.issue.bundles == issue.bundles
      and has_same_settings(proposal.issue, issue)
      and immovable(proposal.issue.items) == immovable(issue.items)
  }

  // The pinned advertisements at the front and the back keep their pages, and a pinned chapter its
  // rank.
  claim if result.proposal is some(proposal) { keeps_the_ends(issue, proposal.issue) }
  claim if result.proposal is some(proposal) { keeps_the_ranks(issue, proposal.issue) }

  // Something is fixed, and there's no new problem.
  claim if result.proposal is some(proposal) {
    problems_in(proposal.issue).size < problems_in(issue).size
      and every problem in problems_in(proposal.issue) { problems_in(issue).has(problem) }
  }

  // No item has more of its color pages off color paper than it had.
  claim if result.proposal is some(proposal) { spares_the_color(issue, proposal.issue) }

  // Whatever isn't listed keeps its order. Each one that's listed is an unpinned advertisement, is
  // listed once, and has no problem where it lands.
  claim if result.proposal is some(proposal) {
    moved = proposal.moved
    unlisted(proposal.issue.items, moved) == unlisted(issue.items, moved)
      and (every id in moved { moved.count(other => other == id) == 1 })
      and (every id in moved {
        any item in issue.items { item.id == id and item.kind == :ad and not item.is_pinned }
      })
      and every problem in problems_in(proposal.issue) { not moved.has(problem.item_id) }
  }

  // No proposal leaves a page unprinted.
  claim if result.proposal is some(proposal) {
    proposal.issue.items.sum(item => item.pages) <= issue.bundles.sum(bundle => bundle.pages)
  }

  // While the issue is too long, a move could push more of a chapter off the end.
  if issue.pages_over() > 0 or problems_in(issue).is_empty() { return Advice {} }

  outcome = search(issue)
  best = outcome.best else return Advice { is_exhaustive: outcome.is_exhaustive }
  Advice { proposal: checked_proposal(best, issue, issue), is_exhaustive: outcome.is_exhaustive }
}

// The advertisements move from their places in `start`, which is the present issue after any swaps.
pub fn checked_proposal(arrangement: Arrangement, start: Issue, present: Issue) -> Proposal {
  claim is_reordering(result.issue, start) and result.keeps_the_rules(start, present)
  claim every id in result.moved { result.moved.count(other => other == id) == 1 }
  claim every id in result.moved {
    any item in start.items { item.id == id and item.kind == :ad and not item.is_pinned }
  }

  claim every problem in problems_in(result.issue) { not result.moved.has(problem.item_id) }

  var proposed = start
  proposed.reorder(arrangement.order)
  proposal =
    Proposal { issue: proposed, moved: arrangement.moved }.without_needless_moves(start, present)
  if not proposal.keeps_the_rules(start, present) { panic("the search broke its own rules") }

  proposal
}

// Nothing differs but the order of the items.
pub spec fn is_reordering(after: Issue, before: Issue) -> Bool {
  is_permutation(after.items, before.items)
    and after.bundles == before.bundles
    and has_same_settings(after, before)
}

// A search that's cut short can move more than it needs to.
fn Proposal.without_needless_moves(self, start: Issue, present: Issue) -> Proposal {
  claim is_reordering(result.issue, @issue)

  var shortest = self
  while shortest.with_one_move_less(start, present) is some(shorter) { shortest = shorter }

  shortest
}

// Puts back one advertisement, if that leaves no more problems.
fn Proposal.with_one_move_less(self, start: Issue, present: Issue) -> Proposal? {
  problem_count = problems_in(@issue).size
  for id in @moved {
    for to in @places_to_put_back(id, start) {
      var shorter = Proposal { issue: @issue, moved: @moved.filter(other => other != id) }
      shorter.issue.move_item(id, to)
      if problems_in(shorter.issue).size <= problem_count
          and shorter.keeps_the_rules(start, present) {
        return shorter
      }
    }
  }

  none
}

// The positions at which a moved advertisement would follow the same unmoved items as it does now.
// There are several if others have been moved to where it was.
fn Proposal.places_to_put_back(self, id: Int, start: Issue) -> List<Size> {
  was_at = start.position_of(id) else panic("a proposal adds no items")
  wanted = start.items[..was_at].count(item => not @moved.has(item.id))
  others = @issue.items.filter(item => item.id != id)
  var places = List<Size>(), passed = 0
  for to in 0..=others.size {
    if passed == wanted { places.push(to) }
    if others.get(to) is some(item) and not @moved.has(item.id) { passed += 1 }
  }

  places
}

pub fn Proposal.keeps_the_rules(self, start: Issue, present: Issue) -> Bool {
  is_improvement(present, @issue)
    and moves_only_ads(start, @issue)
    and check_keeps_the_ends(present, @issue)
    and lists_its_moves(start, @issue, @moved)
    and with_worse_paper(present, @issue).is_empty()
}

pub spec fn spares_the_color(before: Issue, after: Issue) -> Bool {
  every was, item in before.items {
    every now, other in after.items {
      if other.id == item.id { color_lost(after, now) <= color_lost(before, was) }
    }
  }
}

// How many color pages of the item at this position aren't on color paper.
spec fn color_lost(issue: Issue, at: Size) -> Int {
  before = pages_before(issue.items, at)
  range_list(before, before + issue.items[at].color_pages)
    .count(index => papers_of(issue.bundles).get(index) != Paper.color)
}

spec fn immovable(items: [Item]) -> [Item] {
  items.filter(item => item.kind != :ad or item.is_pinned)
}

pub spec fn unlisted(items: [Item], moved: [Int]) -> [Item] {
  items.filter(item => not moved.has(item.id))
}

fn is_improvement(before: Issue, after: Issue) -> Bool {
  (had, has) = (problems_in(before), problems_in(after))
  has.size < had.size and has.all(problem => had.has(problem))
}

fn moves_only_ads(before: Issue, after: Issue) -> Bool {
  claim if result { immovable(after.items) == immovable(before.items) }
  claim if result { chapters_of(after.items) == chapters_of(before.items) }

  proof chapters_are_immovable(before.items)
  proof chapters_are_immovable(after.items)

  after.items.filter(item => not item.is_movable())
    == before.items.filter(item => not item.is_movable())
}

proof fn chapters_are_immovable(items: [Item]) {
  claim chapters_of(items) == immovable(items).filter(item => item.kind == :chapter)
}

// Wrong paper is one problem however many pages it takes in, so it can get worse and not be new.
pub fn with_worse_paper(before: Issue, after: Issue) -> List<Item> {
  claim result.is_empty() == spares_the_color(before, after)
  claim every was, item in before.items { result.has(item) == loses_color(before, was, after) }

  (had, has) = (wrong_paper_counts(before), wrong_paper_counts(after))
  var worse = List<Item>()
  for was, item in before.items {
    if after.position_of(item.id) is some(now) and has[now] > had[was] { worse.push(item) }
  }

  worse
}

// Whether the item that was at this position ends up with more of its color off color paper.
pub spec fn loses_color(before: Issue, was: Size, after: Issue) -> Bool {
  any now, other in after.items {
    other.id == before.items[was].id and color_lost(after, now) > color_lost(before, was)
  }
}

fn wrong_paper_counts(issue: Issue) -> List<Int> {
  claim result.size == issue.items.size
  claim every at, count in result { count == color_lost(issue, at) }

  (papers, starts) = (papers_of(issue.bundles), start_pages(issue.items))
  List.filled_by(issue.items.size, at => count_wrong_paper(issue.items[at], starts[at], papers))
}

fn lists_its_moves(before: Issue, after: Issue, moved: [Int]) -> Bool {
  claim if result {
    unlisted(after.items, moved) == unlisted(before.items, moved)
  }

  after.items.filter(item => not moved.has(item.id))
      == before.items.filter(item => not moved.has(item.id))
    and moved.all(id => moved.count(other => other == id) == 1)
    and moved.all(id => before.items.any(item => item.id == id and item.is_movable()))
    and problems_in(after).all(problem => not moved.has(problem.item_id))
}

// The moves that lead from the present issue to this one, in the order of their new pages.
pub fn Proposal.moves_from(self, present: Issue) -> List<Move> {
  claim result.map(move => move.item) == @issue.items.filter(item => @moved.has(item.id))
  claim every move in result {
    any at, item in present.items {
      item.id == move.item.id
        and move.from == present.first_page_number + pages_before(present.items, at)
    }
  }

  claim every move in result {
    any at in 0..@issue.items.size { lands_at(move, @issue, at) }
  }

  var moves = List<Move>()
  for at, item in @issue.items {
    if not @moved.has(item.id) { continue }
    was_at = present.position_of(item.id) else panic("a proposal adds no items")
    moves.push(Move {
      item,
      from: present.folio(pages_before(present.items, was_at) + 1),
      to: @issue.folio(pages_before(@issue.items, at) + 1),
      follows: @issue.items.get(at - 1)?.title,
    })
  }

  moves
}

spec fn lands_at(move: Move, issue: Issue, at: Size) -> Bool {
  items = issue.items
  items[at] == move.item
    and move.to == issue.first_page_number + pages_before(items, at)
    and if at == 0 { move.follows is none } else { move.follows == items[at - 1].title }
}
