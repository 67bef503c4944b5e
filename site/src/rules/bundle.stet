// The bundles of pages that a magazine is printed in, each on one paper.

pub const max_bundle_pages = 64

// A folded sheet has four pages, so a bundle can't have a number in between.
pub type BundleSize = Int where 4 <= it <= max_bundle_pages and it % 4 == 0

pub const sizes: List<BundleSize> = List.filled_by(max_bundle_pages / 4, sheets => (sheets + 1) * 4)

// Only `color` takes color ink. The others are the tinted newsprints of a weekly.
pub table Paper | label: Str {
  color         | "Color paper"
  white         | "White newsprint"
  pink          | "Pink newsprint"
  yellow        | "Yellow newsprint"
  green         | "Green newsprint"
  blue          | "Blue newsprint"
}

pub data Bundle { key id: Int = 0, pages: BundleSize, paper: Paper }

// The smallest size that holds this many pages, or else the largest there is.
pub fn size_for(pages: Int) -> BundleSize {
  sizes.first_where(size => size >= pages) else max_bundle_pages
}

// How many pages the bundles before the one at this position have.
pub fn printed_before(bundles: [Bundle], at: Size) -> Int {
  require at <= bundles.size

  bundles[..at].sum(bundle => bundle.pages)
}

// The paper of every printed page, from the first to the last.
pub fn papers_of(bundles: [Bundle]) -> List<Paper> {
  claim result.size == bundles.sum(bundle => bundle.pages)
  claim every at, bundle in bundles {
    every index in printed_before(bundles, at)..printed_before(bundles, at) + bundle.pages {
      result.get(index) == bundle.paper
    }
  }

  var papers = List<Paper>()
  for bundle in bundles { papers.grow_by(bundle.pages, bundle.paper) }

  papers
}
