// Lists where items go, for an editor to read before accepting a proposal or a swap plan.
import ./issue { Issue }
import ./item { Item }
import ./layout { pages_before }

// `from` and `to` are folios, and `follows` is the title that the item comes after.
pub data Move { item: Item, from: Int, to: Int, follows: Text? }

// The moves of the items that have these ids, in the order of their new pages.
pub fn list_moves(before: Issue, after: Issue, ids: [Int]) -> List<Move> {
  claim describes_the_moves(result, before, after, ids)

  var moves = List<Move>()
  for at, item in after.items {
    if not ids.has(item.id) { continue }
    was_at = before.position_of(item.id) else panic("a proposal adds no items")
    moves.push(Move {
      item,
      from: before.folio(pages_before(before.items, was_at) + 1),
      to: after.folio(pages_before(after.items, at) + 1),
      follows: after.items.get(at - 1)?.title,
    })
  }

  moves
}

pub spec fn describes_the_moves(moves: [Move], before: Issue, after: Issue, ids: [Int]) -> Bool {
  moves.map(move => move.item) == after.items.filter(item => ids.has(item.id))
    and (every move in moves { starts_on(move.from, move.item, before) })
    and every move in moves {
      any at in 0..after.items.size { lands_at(move, after, at) }
    }
}

pub spec fn starts_on(folio: Int, item: Item, issue: Issue) -> Bool {
  any at, other in issue.items {
    other.id == item.id and folio == issue.first_page_number + pages_before(issue.items, at)
  }
}

spec fn lands_at(move: Move, issue: Issue, at: Size) -> Bool {
  items = issue.items
  items[at] == move.item
    and move.to == issue.first_page_number + pages_before(items, at)
    and if at == 0 { move.follows is none } else { move.follows == items[at - 1].title }
}
