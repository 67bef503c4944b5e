// Works out what the page plan shows, so that its views only have to draw it.
import ./bundle { Paper }
import ./facing { spread_after, turns_to }
import ./issue { Issue }
import ./item { Item }
import ./layout { Page, lay_out }
import ./lineup { Placed, lineup_of }

// What's sketched on a page.
pub type Art = empty | title | panels | ad | feature | first_half | second_half

// One printed page. `page` counts within its item.
pub data Tile {
  number: Int,
  folio: Int,
  paper: Paper,
  item_id: Int? = none,
  title: Text = "",
  page: Int = 0,
  art: Art = :empty,
  is_color: Bool = false,
  is_split: Bool = false,
}

// The magazine lying open after some turns. A side with no tile is the inside of a cover.
pub data Opening { key turns: Size, right: Tile?, left: Tile? }

// The part of an item or a bundle that's in one row. `at` is its position in the issue, and
// `column` counts from 1 at the right.
pub data Run { key at: Size, column: Int, span: Int, is_start: Bool }

pub data Row { openings: List<Opening>, items: List<Run>, bundles: List<Run> }

pub fn Tile.is_on_wrong_paper(self) -> Bool { @is_color and @paper != :color }

pub fn Tile.is_faulty(self) -> Bool { @is_split or @is_on_wrong_paper() }

pub fn Tile.caption(self) -> Text {
  if @art == :empty { return "Empty" }

  var caption = "{@title}, page {@page}"
  if @is_split { caption += ", split picture" }
  if @is_on_wrong_paper() { caption += ", wrong paper" }
  caption
}

pub fn Opening.starts_picture(self) -> Bool {
  @right?.art == Art.first_half or @left?.art == Art.first_half
}

pub fn tiles_of(issue: Issue) -> List<Tile> {
  // Each printed page has one tile, in order.
  claim result.size == issue.bundles.sum(bundle => bundle.pages)
  claim every index, tile in result {
    tile.number == index + 1
      and tile.folio == lay_out(issue)[index].folio
      and tile.paper == lay_out(issue)[index].paper
  }

  claim every index, tile in result { names(tile, lay_out(issue)[index], issue.items) }
  claim every index, tile in result { is_marked_for(tile, lay_out(issue)[index], issue) }

  lineup = lineup_of(issue)
  lay_out(issue).map(printed => match printed.holds {
    :empty => Tile { number: printed.number, folio: printed.folio, paper: printed.paper }
    :part(at, page) => tile_of(printed, lineup[at], page)
  })
}

// The tile has the page's item, says which of its pages this is, and draws any half of a picture.
spec fn names(tile: Tile, printed: Page, items: [Item]) -> Bool {
  :part(at, page) = printed.holds else return tile.item_id is none and tile.title == ""
  item = items[at]
  tile.item_id == item.id
    and tile.title == item.title
    and tile.page == page
    and tile.is_color == (page <= item.color_pages)
    and if item.kind != :empty {
      (tile.art == :first_half) == item.pictures.any(first => page == first)
        and (tile.art == :second_half) == item.pictures.any(first => page == first + 1)
    }
}

// The tile has each mark just when the page deserves it.
spec fn is_marked_for(tile: Tile, printed: Page, issue: Issue) -> Bool {
  is_split = is_lone_half(printed, issue.items, issue.printed_pages())
  is_on_wrong_paper = is_color_on_newsprint(printed, issue.items)
  (tile.art == :empty) == is_blank(printed, issue.items)
    and tile.is_split == is_split
    and tile.is_on_wrong_paper() == is_on_wrong_paper
    and tile.is_faulty() == (is_split or is_on_wrong_paper)
}

spec fn is_blank(printed: Page, items: [Item]) -> Bool {
  :part(at, _) = printed.holds else return true
  items[at].kind == :empty
}

spec fn is_color_on_newsprint(printed: Page, items: [Item]) -> Bool {
  :part(at, page) = printed.holds else return false
  page <= items[at].color_pages and printed.paper != :color
}

// Whether the page has half of a picture, and the other half isn't beside it. A first half belongs
// on the right with a page to its left, and a second half belongs on the left.
spec fn is_lone_half(printed: Page, items: [Item], total: Int) -> Bool {
  :part(at, page) = printed.holds else return false
  is_on_right = printed.number % 2 == 0
  any first in items[at].pictures {
    (page == first and (not is_on_right or printed.number == total))
      or (page == first + 1 and is_on_right)
  }
}

// The numbers of the pages that have nothing on them, whether they're spare or held open.
pub fn empty_pages_of(issue: Issue) -> List<Int> {
  claim result
    == lay_out(issue).filter(page => is_blank(page, issue.items)).map(page => page.number)

  spec pages = lay_out(issue)
  var numbers = List<Int>()
  for index, tile in tiles_of(issue) {
    invariant numbers
      == pages[..index].filter(page => is_blank(page, issue.items)).map(page => page.number)

    if tile.art == :empty { numbers.push(tile.number) }
  }

  numbers
}

fn tile_of(printed: Page, placed: Placed, page: Int) -> Tile {
  item = placed.item
  Tile {
    number: printed.number,
    folio: printed.folio,
    paper: printed.paper,
    item_id: item.id,
    title: item.title,
    page,
    art: art_of(item, page),
    is_color: page <= item.color_pages,
    is_split: placed.faults.has(:split(page)) or placed.faults.has(:split(page - 1)),
  }
}

fn art_of(item: Item, page: Int) -> Art {
  match item.kind {
    // A file can give pictures to pages that are held open, though the form doesn't.
    :empty => :empty
    _ if item.pictures.any(first => first == page) => :first_half
    _ if item.pictures.any(first => first + 1 == page) => :second_half
    :chapter => if page == 1 { :title } else { :panels }
    :ad => :ad
    :feature => :feature
  }
}

pub fn openings_of(issue: Issue) -> List<Opening> {
  // Every page shows, an even one from the front on the right and the next on its left.
  claim every tile in tiles_of(issue) {
    result.get(tile.number / 2) is some(opening)
      and (if tile.number % 2 == 0 { opening.right } else { opening.left }) == tile
  }

  // Nothing else does, so no page shows twice, and no opening is bare.
  claim every turns, opening in result {
    opening.turns == turns
      and opening.right == tiles_of(issue).get(turns * 2 - 1)
      and opening.left == tiles_of(issue).get(turns * 2)
      and (opening.right is not none or opening.left is not none)
  }

  tiles = tiles_of(issue)
  if tiles.is_empty() { return [] }

  List.filled_by(turns_to(tiles.size) + 1, turns => {
    spread = spread_after(turns, tiles.size)
    Opening {
      turns,
      right: spread.right.map(number => tiles[number - 1]),
      left: spread.left.map(number => tiles[number - 1]),
    }
  })
}

pub fn rows_of(issue: Issue, openings_per_row: Size) -> List<Row> {
  require openings_per_row > 0
  claim result.flat_map(row => row.openings) == openings_of(issue)
  claim every row in result { 1 <= row.openings.size <= openings_per_row }

  item_sizes: List<Int> = issue.items.map(item => item.pages)
  bundle_sizes: List<Int> = issue.bundles.map(bundle => bundle.pages)
  all_openings = openings_of(issue)
  var rows = List<Row>()
  for openings in all_openings.chunks(openings_per_row) {
    invariant rows.flat_map(row => row.openings) + _rest.remaining().flat_map(chunk => chunk)
      == all_openings

    // The first row begins with the inside of the cover, which stands where a page 0 would.
    first = openings[0].turns * 2
    last = min(first + openings.size * 2 - 1, issue.printed_pages())
    rows.push(Row {
      openings,
      items: runs(item_sizes, first, last),
      bundles: runs(bundle_sizes, first, last),
    })
  }

  rows
}

// Lays things of these sizes end to end from page 1, and gives what's on pages `first` to `last`.
fn runs(sizes: [Int], first: Int, last: Int) -> List<Run> {
  var found = List<Run>(), start = 1
  for at, size in sizes {
    (from, to) = (max(start, first), min(start + size - 1, last))
    if from <= to {
      found.push(Run { at, column: from - first + 1, span: to - from + 1, is_start: from == start })
    }

    start += size
  }

  found
}
