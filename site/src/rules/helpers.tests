// Short ways to write the issues that tests use.
import ./bundle { Bundle, BundleSize }
import ./issue { Issue }
import ./item { Item, PageCount }

pub fn chapter(
  title: Str,
  pages: PageCount,
  color: Int = 0,
  pictures: List<PageCount> = [],
) -> Item {
  Item { kind: :chapter, title, pages, color_pages: color, pictures }
}

pub fn ad(title: Str, pages: PageCount = 1, color: Int = 0, is_pinned: Bool = false) -> Item {
  Item { kind: :ad, title, pages, color_pages: color, is_pinned }
}

pub fn color_paper(pages: BundleSize) -> Bundle { Bundle { pages, paper: :color } }

pub fn newsprint(pages: BundleSize) -> Bundle { Bundle { pages, paper: :white } }

// The items get the ids 1, 2, 3 and so on, and so do the bundles.
pub fn issue_of(items: [Item], bundles: [Bundle]) -> Issue {
  var issue = Issue("Test Weekly")
  for at, item in items { issue.add_item(item, at) }
  for bundle in bundles { issue.add_bundle(bundle) }

  issue
}

pub fn titles(issue: Issue) -> Text { issue.items.map(item => item.title).join(" ") }
