// Two chapters that change places, and which ones may.
import ./issue { Issue }
import ./item { Item }

// `first` is the one that comes earlier in the lineup.
pub data Swap { first: Item, second: Item }

pub fn chapters_of(items: [Item]) -> List<Item> { items.filter(item => item.kind == :chapter) }

// The item that takes this one's place, which is itself unless it's swapped.
pub fn partner_of(item: Item, swaps: [Swap]) -> Item {
  spec its = swaps.first_where(swap => swap.first.id == item.id or swap.second.id == item.id)
  claim match its {
    some(swap) => result == if swap.first.id == item.id { swap.second } else { swap.first }
    none => result == item
  }

  for swap in swaps {
    if swap.first.id == item.id { return swap.second }
    if swap.second.id == item.id { return swap.first }
  }

  item
}

pub fn with_swaps(take issue: Issue, swaps: [Swap]) -> Issue {
  ids = issue.items.map(item => partner_of(item, swaps).id)
  issue.reorder(ids)
  issue
}

// Whether a chapter is in both.
pub fn Swap.overlaps(self, other: Swap) -> Bool {
  [@first.id, @second.id].any(id => id == other.first.id or id == other.second.id)
}
