// Pours the running order onto the printed pages.
import ./bundle { Paper, papers_of }
import ./issue { Issue }
import ./item { Item }

// A `part` is one page of an item. `item` is its position in the running order, and `page` counts
// from 1 within the item.
pub type Content = empty | part(item: Size, page: Int)

// `number` counts from 1 at the front, and `folio` is what's printed on the page.
pub data Page { number: Int, folio: Int, paper: Paper, holds: Content }

// How many pages the items before the one at this position have.
pub fn pages_before(items: [Item], at: Size) -> Int {
  require at <= items.size

  items[..at].sum(item => item.pages)
}

// The number of each item's first page.
pub fn start_pages(items: [Item]) -> List<Size> {
  claim result.size == items.size
  claim every at, start in result { start == pages_before(items, at) + 1 }

  var starts = List<Size>(), next: Size = 1
  for item in items {
    starts.push(next)
    next += item.pages
  }

  starts
}

// Every printed page, from the first to the last. Whatever runs past the last bundle is left off,
// and `Issue.pages_over` says how much that is.
pub fn lay_out(issue: Issue) -> List<Page> {
  // The total matches the bundles, and each page is on its bundle's paper.
  claim result.size == issue.bundles.sum(bundle => bundle.pages)
  claim every index, page in result {
    page.number == index + 1 and page.paper == papers_of(issue.bundles)[index]
  }

  // The folios count up from the first page number, and no two pages share one.
  claim every index, page in result { page.folio == issue.first_page_number + index }
  claim result.all_distinct(page => page.folio)

  // An item's pages follow one another in order, as far as there's paper.
  claim every at, item in issue.items {
    every index in pages_before(issue.items, at)..pages_before(issue.items, at) + item.pages {
      index >= result.size
        or result[index].holds == :part(at, index + 1 - pages_before(issue.items, at))
    }
  }

  // Nothing is printed twice, and a page is empty just when the running order has run out.
  claim every index, page in result { is_in_place(page.holds, index, issue.items) }

  parts = parts_of(issue.items)
  papers = papers_of(issue.bundles)
  List.filled_by(papers.size, index => Page {
    number: index + 1,
    folio: issue.folio(index + 1),
    paper: papers[index],
    holds: parts.get(index) else :empty,
  })
}

spec fn is_in_place(content: Content, index: Int, items: [Item]) -> Bool {
  match content {
    :empty => index >= items.sum(item => item.pages)
    :part(at, page) => at < items.size
      and 1 <= page <= items[at].pages
      and index + 1 == pages_before(items, at) + page
  }
}

fn parts_of(items: [Item]) -> List<Content> {
  claim result.size == items.sum(item => item.pages)
  claim every index, content in result { is_in_place(content, index, items) }
  claim every at, item in items {
    every index in pages_before(items, at)..pages_before(items, at) + item.pages {
      result.get(index) == Content.part(at, index + 1 - pages_before(items, at))
    }
  }

  var parts = List<Content>()
  for at, item in items {
    parts.append(List.filled_by(item.pages, n => Content.part(at, n + 1)))
  }

  parts
}
