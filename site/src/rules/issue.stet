// One issue of the magazine: its running order, its bundles, and the changes that editors make.
import json { Json }
import ./bundle { Bundle }
import ./item { Item }

// These are several times what a weekly needs, and keep the page quick whatever a file holds.
pub const max_items = 150
pub const max_bundles = 40

// How many chapters apart two may be, and still be swapped.
pub const max_reach = 5
pub type Reach = Int where 1 <= it <= max_reach

pub const max_first_page_number = 999
pub type FirstPageNumber = Int where 1 <= it <= max_first_page_number

pub type Full = of_items | of_bundles

pub type Issue {
  pub name: Text,
  pub readonly items: List<Item>,
  pub readonly bundles: List<Bundle>,
  pub reach: Reach = 3,
  pub first_page_number: FirstPageNumber = 1,
}
  claim @items.size <= max_items and @bundles.size <= max_bundles
  // allow(slow-guard): The claim above keeps the list short.
  claim every later, item in @items {
    every earlier in 0..later { @items[earlier].id != item.id }
  }
  // allow(slow-guard): The first claim keeps this list short too.
  claim every later, bundle in @bundles {
    every earlier in 0..later { @bundles[earlier].id != bundle.id }
  }

pub Issue is Json { is_saved = true }

pub fn Issue.new(name: Str) -> Issue { Issue { name, items: [], bundles: [] } }

// Another week's issue, which has the same reach, numbering and bundles, and nothing in them.
pub fn Issue.emptied(self, name: Str) -> Issue {
  claim result.items.is_empty() and result.bundles == @bundles and result.name == name
  claim result.reach == @reach and result.first_page_number == @first_page_number

  Issue { ..self, name, items: [] }
}

// Whether two issues differ in nothing but their items and bundles.
pub spec fn has_same_settings(one: Issue, other: Issue) -> Bool {
  one.name == other.name
    and one.reach == other.reach
    and one.first_page_number == other.first_page_number
}

// The rules number the pages from 1 at the front, which settles their paper and their side. A
// page's folio is what's printed on it, and is all that an editor ever sees.
pub fn Issue.folio(self, number: Int) -> Int { @first_page_number + number - 1 }

pub fn Issue.printed_pages(self) -> Size { @bundles.sum(bundle => bundle.pages) }

pub fn Issue.ordered_pages(self) -> Size { @items.sum(item => item.pages) }

// How many pages of the running order there's no paper for.
pub fn Issue.pages_over(self) -> Size { max(0, @ordered_pages() - @printed_pages()) }

pub fn Issue.position_of(self, id: Int) -> Size? { @items.find_where(item => item.id == id) }

// Puts a new item at this position, or last if there's no such place, and gives it an id.
pub fn Issue.add_item(edit self, item: Item, at: Size) -> ignorable Int {
  claim fails == (old @items.size == 150)
  claim @bundles == old @bundles and has_same_settings(self, old self)
  claim if fails { @items == old @items }
  claim if succeeds {
    now = min(at, old @items.size)
    @items.get(now) == Item { ..item, id: result } and without(@items, now) == old @items
  }

  if @items.size >= max_items { fail Full.of_items }

  var id = 1
  while @items.any(other => other.id == id) { id += 1 }
  @items.insert(min(at, @items.size), Item { ..item, id })
  id
}

// Replaces the item that has the same id.
pub fn Issue.update_item(edit self, item: Item) {
  claim @items == (old @items).map(other => if other.id == item.id { item } else { other })
  claim @bundles == old @bundles and has_same_settings(self, old self)

  at = @position_of(item.id) else return
  @items[at] = item
}

pub fn Issue.remove_item(edit self, id: Int) {
  claim @items == (old @items).filter(item => item.id != id)
  claim @bundles == old @bundles and has_same_settings(self, old self)

  at = @position_of(id) else return
  _ = @items.remove(at)
}

// Moves an item so that `to` others come before it.
pub fn Issue.move_item(edit self, id: Int, to: Size) {
  claim is_permutation(@items, old @items)
  claim @bundles == old @bundles and has_same_settings(self, old self)
  claim if (old @items).all(item => item.id != id) { @items == old @items }
  claim every was, item in old @items {
    if item.id == id { is_move(old @items, was, @items, to) }
  }

  from = @position_of(id) else return
  moved = @items.remove(from)
  @items.insert(min(to, @items.size), moved)
}

pub fn Issue.with_move(take self, id: Int, to: Size) -> Issue {
  @move_item(id, to)
  self
}

// What was at one position is now at `to`, or else last, and the others are in the same order.
spec fn is_move<T: Equal + Copy>(before: [T], was: Int, after: [T], to: Int) -> Bool {
  now = min(to, before.size - 1)
  after.size == before.size
    and after[now] == before[was]
    and without(after, now) == without(before, was)
}

spec fn without<T: Copy>(list: [T], at: Int) -> [T] { list[..at] + list[at + 1..] }

// Puts the items in the order of these ids. Any that aren't named go last.
pub fn Issue.reorder(edit self, ids: [Int]) {
  claim is_permutation(@items, old @items)
  claim @bundles == old @bundles and has_same_settings(self, old self)

  @items.sort_by(item => ids.find(item.id) else ids.size)
}

// Adds a bundle at the back of the magazine, and gives it an id.
pub fn Issue.add_bundle(edit self, bundle: Bundle) {
  claim fails == (old @bundles.size == 40)
  claim @items == old @items and has_same_settings(self, old self)
  claim if fails { @bundles == old @bundles }
  claim if succeeds {
    @bundles.last() is some(added)
      and @bundles == old @bundles + [Bundle { ..bundle, id: added.id }]
  }

  if @bundles.size >= max_bundles { fail Full.of_bundles }

  var id = 1
  while @bundles.any(other => other.id == id) { id += 1 }
  @bundles.push(Bundle { ..bundle, id })
}

// Replaces the bundle that has the same id.
pub fn Issue.update_bundle(edit self, bundle: Bundle) {
  claim @bundles == (old @bundles).map(other => if other.id == bundle.id { bundle } else { other })
  claim @items == old @items and has_same_settings(self, old self)

  at = @bundles.find_where(other => other.id == bundle.id) else return
  @bundles[at] = bundle
}

pub fn Issue.remove_bundle(edit self, id: Int) {
  claim @bundles == (old @bundles).filter(bundle => bundle.id != id)
  claim @items == old @items and has_same_settings(self, old self)

  at = @bundles.find_where(bundle => bundle.id == id) else return
  _ = @bundles.remove(at)
}

// Moves a bundle so that `to` others come before it.
pub fn Issue.move_bundle(edit self, id: Int, to: Size) {
  claim is_permutation(@bundles, old @bundles)
  claim @items == old @items and has_same_settings(self, old self)
  claim if (old @bundles).all(bundle => bundle.id != id) { @bundles == old @bundles }
  claim every was, bundle in old @bundles {
    if bundle.id == id { is_move(old @bundles, was, @bundles, to) }
  }

  from = @bundles.find_where(bundle => bundle.id == id) else return
  moved = @bundles.remove(from)
  @bundles.insert(min(to, @bundles.size), moved)
}
