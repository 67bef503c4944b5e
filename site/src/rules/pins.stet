// What pins hold in place, whatever the page suggests.
import ./issue { Issue }
import ./item { Item }
import ./layout { pages_before }
import ./swap { chapters_of }

// A run of positions, with both ends included.
pub data Span { first: Size, last: Size }

pub fn Span.has(self, at: Size) -> Bool { @first <= at <= @last }

// The positions of the items between the pinned advertisements at the front and those at the back,
// or none if there's nothing else.
pub fn between_the_ends(items: [Item]) -> Span? {
  Span {
    first: try items.find_where(item => not is_pinned_ad(item)),
    last: try items.find_last_where(item => not is_pinned_ad(item)),
  }
}

// Where a hint may take the item at this position, which isn't an advertisement. It stays between
// the ends, and if it's a chapter, between the pinned chapters on either side of it.
pub fn room_for(items: [Item], at: Size) -> Span {
  var room = between_the_ends(items) else panic("the item isn't an advertisement")
  if items[at].kind != :chapter { return room }

  for other, item in items {
    if item.kind != :chapter or not item.is_pinned { continue }
    if other < at { room.first = other + 1 }
    if other > at { room.last = min(room.last, other - 1) }
  }

  room
}

fn is_pinned_ad(item: Item) -> Bool { item.kind == :ad and item.is_pinned }

pub fn check_keeps_the_ends(before: Issue, after: Issue) -> Bool {
  claim result == keeps_the_ends(before, after)

  middle = between_the_ends(before.items)
  for at, item in before.items {
    if middle is some(span) and span.has(at) { continue }
    if after.items.get(at) != item
        or pages_before(after.items, at) != pages_before(before.items, at) {
      return false
    }
  }

  true
}

// A pinned advertisement that has only others like it before it, or only such after it, keeps its
// position and its pages.
pub spec fn keeps_the_ends(before: Issue, after: Issue) -> Bool {
  every at, item in before.items {
    if holds_an_end(before.items, at) {
      after.items.get(at) == item
        and pages_before(after.items, at) == pages_before(before.items, at)
    }
  }
}

spec fn holds_an_end(items: [Item], at: Size) -> Bool {
  (every other in 0..=at { items[other].kind == :ad and items[other].is_pinned })
    or every other in at..items.size { items[other].kind == :ad and items[other].is_pinned }
}

pub fn check_keeps_the_ranks(before: Issue, after: Issue) -> Bool {
  claim result == keeps_the_ranks(before, after)

  chapters = chapters_of(after.items)
  for rank, item in chapters_of(before.items) {
    if item.is_pinned and chapters.get(rank) != item { return false }
  }

  true
}

// Counting chapters only, each pinned one is as far down the lineup as it was.
pub spec fn keeps_the_ranks(before: Issue, after: Issue) -> Bool {
  every rank, item in chapters_of(before.items) {
    if item.is_pinned { chapters_of(after.items).get(rank) == item }
  }
}
