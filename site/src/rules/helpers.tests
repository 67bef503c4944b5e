// Short ways to write the issues that tests use.
import ./bundle { Bundle, BundleSize }
import ./flatplan { tiles_of }
import ./issue { FirstPageNumber, Issue, Reach }
import ./item { Item, PageCount }
import ./problems { Problem, problems_in }
import ./proposal { advise }
import ./sample { sample_issue }
import ./swap { Swap, chapters_of, with_swaps }

pub fn chapter(
  title: Str,
  pages: PageCount,
  color: Int = 0,
  pictures: List<PageCount> = [],
) -> Item {
  Item { kind: :chapter, title, pages, color_pages: color, pictures }
}

pub fn ad(title: Str, pages: PageCount = 1, color: Int = 0) -> Item {
  Item { kind: :ad, title, pages, color_pages: color }
}

pub fn pinned(item: Item) -> Item { Item { ..item, is_pinned: true } }

pub fn color_paper(pages: BundleSize) -> Bundle { Bundle { pages, paper: :color } }

pub fn newsprint(pages: BundleSize) -> Bundle { Bundle { pages, paper: :white } }

// The items get the ids 1, 2, 3 and so on, and so do the bundles.
pub fn issue_of(items: [Item], bundles: [Bundle]) -> Issue {
  var issue = Issue("Test Weekly")
  for at, item in items { issue.add_item(item, at) }
  for bundle in bundles { issue.add_bundle(bundle) }

  issue
}

pub fn numbered_from(first: FirstPageNumber, take issue: Issue) -> Issue {
  issue.first_page_number = first
  issue
}

pub fn titles(issue: Issue) -> Text { issue.items.map(item => item.title).join(" ") }

pub fn left_by_ads(issue: Issue) -> List<Problem> { problems_in(advise(issue).applied_to(issue)) }

// Whether the plan shows the pinned advertisements that opened and closed the magazine on the pages
// that they had.
pub fn has_the_same_ends(before: Issue, after: Issue) -> Bool {
  var ids = List<Int>()
  for items in [before.items, before.items.reversed()] {
    for item in items {
      if item.kind != :ad or not item.is_pinned { break }
      ids.push(item.id)
    }
  }

  ids.all(id => pages_of(after, id) == pages_of(before, id))
}

pub fn has_the_same_pins(before: Issue, after: Issue) -> Bool {
  has_the_same_ends(before, after) and pinned_ranks(after) == pinned_ranks(before)
}

// For each chapter, its id if it's pinned.
pub fn pinned_ranks(issue: Issue) -> List<Int?> {
  issue.items
    .filter(item => item.kind == :chapter)
    .map(item => if item.is_pinned { some(item.id) } else { none })
}

fn pages_of(issue: Issue, id: Int) -> List<Bool> { tiles_of(issue).map(tile => tile.item_id == id) }

// Whether the plan marks no more of any item's pages as on the wrong paper than it did.
pub fn has_no_worse_paper(before: Issue, after: Issue) -> Bool {
  (had, has) = (color_on_newsprint(before), color_on_newsprint(after))
  has.all(id => has.count(other => other == id) <= had.count(other => other == id))
}

// An item's id for each page that the plan marks as on the wrong paper.
fn color_on_newsprint(issue: Issue) -> List<Int> {
  tiles_of(issue).filter(tile => tile.is_on_wrong_paper()).filter_map(tile => tile.item_id)
}

// A small issue for Stet to generate. Every value makes a valid one.
pub data IssueRecipe { items: List<ItemRecipe>, is_color: List<Bool> }

pub type Few = Int where 0 <= it <= 3
pub type Role = chapter | ad | pinned_ad
pub data ItemRecipe { role: Role, more_pages: Few, color_pages: Few, picture: Few }

pub fn IssueRecipe.issue(self) -> Issue {
  items = @items[..min(@items.size, 150)].map(recipe => recipe.item())
  is_color = @is_color[..min(@is_color.size, 40)]
  issue_of(items, is_color.map(is_so => if is_so { color_paper(4) } else { newsprint(4) }))
}

pub fn ItemRecipe.item(self) -> Item {
  pages = 1 + @more_pages
  Item {
    kind: if @role == :chapter { :chapter } else { :ad },
    title: @role.name,
    pages,
    color_pages: min(@color_pages, pages),
    pictures: if 1 <= @picture < pages { [@picture] } else { [] },
    is_pinned: @role == :pinned_ad,
  }
}

// It has no problems, and six spare pages.
pub fn chapter_and_ad() -> Issue {
  issue_of([chapter("A", 5, pictures: [4]), ad("Soda")], [newsprint(12)])
}

// B's color is on newsprint, and only swapping it with C would mend that.
pub fn one_swap_issue() -> Issue {
  items = [chapter("A", 4), chapter("B", 4, color: 1), chapter("C", 4)]
  issue_of(items, [newsprint(8), color_paper(4)])
}

// The sample, with The Ramen Alchemist and Mr. Onigiri exchanged.
pub fn exchanged_sample() -> Issue {
  issue = sample_issue()
  with_swaps(issue, [Swap { first: issue.items[8], second: issue.items[24] }])
}

// As many items and pages as an issue can have, with 75 advertisements of 11 sizes. With color,
// every fifth chapter has two color pages, and bundles 5, 14, 23 and 32 are color paper.
pub fn largest_issue(has_color: Bool = false) -> Issue {
  items = List.filled_by(150, at => if at % 2 == 0 {
    color = if has_color and at % 10 == 0 { 2 } else { 0 }
    chapter("C{at}", 23, color: color, pictures: [2 + at % 3])
  } else {
    ad("A{at}", 1 + at % 11)
  })

  is_color = List.filled_by(40, at => has_color and at % 9 == 4)
  issue_of(items, is_color.map(is_so => if is_so { color_paper(64) } else { newsprint(64) }))
}
