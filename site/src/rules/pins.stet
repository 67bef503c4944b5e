// What pins hold in place, whatever the page suggests.
import ./issue { Issue }
import ./item { Item }
import ./layout { pages_before }

// A pinned advertisement that has only others like it before it, or only such after it, keeps its
// position and its pages.
pub spec fn keeps_the_ends(before: Issue, after: Issue) -> Bool {
  every at, item in before.items {
    if holds_an_end(before.items, at) {
      after.items.get(at) == item
        and pages_before(after.items, at) == pages_before(before.items, at)
    }
  }
}

spec fn holds_an_end(items: [Item], at: Size) -> Bool {
  (every other in 0..=at { items[other].kind == :ad and items[other].is_pinned })
    or every other in at..items.size { items[other].kind == :ad and items[other].is_pinned }
}
