// What the search for advertisement moves needs to know about an issue, and what its steps cost.
import ./bundle { Paper, papers_of }
import ./issue { Issue }
import ./item { Item }
import ./lineup { Placed, lineup_of }
import ./pins { Span, between_the_ends }
import ./problems { count_wrong_paper, faults_at }
import ./swap { Swap }

// About how many steps a search may try. Past that it follows only its cheapest routes.
pub const usual_effort = 400_000

// Lifting an advertisement out is one detour, and dropping it in is another.
pub const detours_per_move = 2

// The fields are in order of importance.
pub data Cost { problems: Int = 0, detours: Int = 0, renumbered: Int = 0 }
pub Cost is Ordered

pub const detour_cost = Cost { detours: 1 }

// Movable advertisements that have the same pages, color and pictures.
pub data Shape { example: Item, count: Int }

// `shape_of` has each item's position in `shapes`, or none if the search won't move it. `middle`
// has the items that are between the pinned advertisements at the front and the back.
pub data Survey {
  lineup: List<Placed>,
  papers: List<Paper>,
  shapes: List<Shape>,
  shape_of: List<Size?>,
  middle: Span?,
}

pub fn Cost.plus(self, other: Cost) -> Cost {
  Cost {
    problems: @problems + other.problems,
    detours: @detours + other.detours,
    renumbered: @renumbered + other.renumbered,
  }
}

pub fn Survey.new(issue: Issue) -> Survey {
  var shapes = shapes_among(issue.items)

  // Even the narrowest search tries each shape at each item, for each number of advertisements. If
  // that's too much, it moves only the smallest, which make the finest adjustments.
  ad_count = shapes.sum(shape => shape.count)
  max_shapes = usual_effort / ((issue.items.size + 1) * (ad_count + 1))
  if shapes.size > max_shapes {
    shapes.sort_by(shape => shape.example.pages)
    shapes.truncate(max_shapes)
  }

  shape_of: List<Size?> = issue.items.map(item => shapes.find_where(shape => shape.fits(item)))
  Survey {
    lineup: lineup_of(issue),
    papers: papers_of(issue.bundles),
    shapes,
    shape_of,
    middle: between_the_ends(issue.items),
  }
}

// Each item keeps the first page and the faults that it has now, which are what it's judged
// against.
pub fn Survey.with_swaps(self, swaps: [Swap]) -> Survey {
  var swapped = self
  for swap in swaps {
    swapped.lineup.swap(@position_of(swap.first), @position_of(swap.second))
  }

  swapped
}

fn Survey.position_of(self, item: Item) -> Size {
  @lineup.find_where(placed => placed.item.id == item.id) else panic("swaps are from the lineup")
}

// How many advertisements the search may move.
pub fn Survey.ad_count(self) -> Size { @shapes.sum(shape => shape.count) }

// This is false if there were too many shapes to keep them all.
pub fn Survey.has_every_ad(self) -> Bool {
  @ad_count() == @lineup.count(placed => placed.item.is_movable())
}

pub fn Survey.may_move(self, at: Size) -> Bool { @shape_of.get(at) is some(some(_)) }

// Whether an advertisement may be dropped in just before this position.
pub fn Survey.may_drop(self, before: Size) -> Bool {
  @middle is some(span) and span.first <= before <= span.last + 1
}

// What it costs for an item to start on this page, or none if that would give it a new problem, or
// put more of its color on newsprint.
pub fn Survey.cost_to_keep(self, at: Size, start: Int) -> Cost? {
  placed = @lineup[at]
  renumbered = if start == placed.first_page { 0 } else { 1 }
  if placed.item.fits_anywhere() { return Cost { renumbered } }

  faults = faults_at(placed.item, start, @papers)
  if faults.any(fault => not placed.faults.has(fault)) { return none }
  if faults.has(:wrong_paper)
      and count_wrong_paper(placed.item, start, @papers)
        > count_wrong_paper(placed.item, placed.first_page, @papers) {
    return none
  }

  Cost { problems: faults.size, renumbered }
}

fn shapes_among(items: [Item]) -> List<Shape> {
  var shapes = List<Shape>()
  for item in items {
    if shapes.find_where(shape => shape.fits(item)) is some(at) {
      shapes[at].count += 1
    } else if item.is_movable() {
      shapes.push(Shape { example: item, count: 1 })
    }
  }

  shapes
}

pub fn Shape.fits(self, item: Item) -> Bool {
  item.is_movable()
    and item.pages == @example.pages
    and item.color_pages == @example.color_pages
    and item.pictures == @example.pictures
}
