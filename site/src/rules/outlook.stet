// The least that the rest of a running order can cost, which tells the search which routes are
// worth following. It's worked out backward, as if advertisements of any shape were always at hand.
import ./issue { max_items }
import ./item { max_item_pages }
import ./problems { faults_at }
import ./survey { Cost, Shape, Survey, detour_cost }

// A rough outlook lets an advertisement land anywhere. A close one lets it land only where it has
// no problem, and counts the pages of those with color apart, so it sees when color paper runs out.
pub type Focus = rough | close

// Counting color apart multiplies the cells, so it's left off if there would be more than this.
const max_close_cells = 2_000

// A cost is kept as one number that sorts as it does, since a search for swaps adds up millions.
// Each part has room below the next, even with 150 items of 120 pages:
// - An item is renumbered at most once, and 150 is less than 1 << 8.
// - An item is lifted at most once, and each drop uses up some of at most 18,000 pages. That's at
//   most 18,150 detours, which is less than the 1 << 15 that fit in a problem.
// - An item has at most 61 problems, and 9,150 is less than the 1 << 17 that fit in `impossible`.
const per_detour = 1 << 8
const per_problem = 1 << 23
const impossible = 1 << 40

// These ranges let the browser use plain arithmetic, where an Int needs a test for a large value.
type Packed = Int where 0 <= it <= impossible
type Pages = Int where 0 <= it <= max_items * max_item_pages

// The pages of some movable advertisements.
pub data Tally { plain: Pages = 0, color: Pages = 0 }

// A column has a cell for each tally that a route can have behind it when it reaches an item. A
// cell is dead if every way on from there makes something worse, or costs as much as the `ceiling`,
// and a column is none if all its cells are. `sizes` has each shape's tally, and `may_land`
// whether it can be dropped in after so many pages. `effort` is about how many steps this took.
pub type Outlook {
  columns: List<List<Packed>?>,
  total: Tally,
  sizes: List<Tally>,
  may_land: List<List<Bool>>,
  ceiling: Packed,
  pub readonly effort: Int = 0,
}

pub fn Outlook.new(survey: Survey, focus: Focus = :rough, below: Cost? = none) -> Outlook {
  all = total_of(survey.shapes, true)
  counts_color = focus == :close and all.cells() <= max_close_cells
  pages: Size = survey.lineup.sum(placed => placed.item.pages)
  var outlook = Outlook {
    columns: List.filled(survey.lineup.size + 1, none),
    total: total_of(survey.shapes, counts_color),
    sizes: survey.shapes.map(shape => tally_of(shape, counts_color)),
    may_land: survey.shapes.map(
      shape => List.filled_by(
        pages,
        before => focus == :rough or faults_at(shape.example, before + 1, survey.papers).is_empty(),
      )
    ),
    ceiling: packed(below),
  }

  var fixed_pages: Pages = pages - all.pages()
  var costs = List.filled<Packed>(outlook.total.cells() - 1, impossible) + [0]
  for at in reverse 0..=survey.lineup.size {
    if at < survey.lineup.size {
      if not survey.may_move(at) { fixed_pages -= survey.lineup[at].item.pages }
      costs = outlook.passing(survey, at, fixed_pages, costs)
    }

    live_cells = if survey.may_drop(at) {
      outlook.allow_drops(fixed_pages, edit costs)
    } else {
      costs.count(cost => cost < outlook.ceiling)
    }

    outlook.effort += costs.size + live_cells * survey.shapes.size
    if live_cells == 0 { break }
    outlook.columns[at] = costs
  }

  outlook
}

// For a route that reaches an item with these advertisements behind it.
pub fn Outlook.least_cost(self, at: Size, behind: Tally = Tally {}) -> Cost? {
  cost = (try @columns[at])[if @total.color == 0 { behind.pages() } else { @cell(behind) }]
  if cost >= @ceiling { return none }

  Cost {
    problems: cost / per_problem,
    detours: cost % per_problem / per_detour,
    renumbered: cost % per_detour,
  }
}

fn Outlook.cell(self, tally: Tally) -> Int { tally.color * (@total.plain + 1) + tally.plain }

// The costs from an item on, if it's kept or lifted straight away.
fn Outlook.passing(
  self,
  survey: Survey,
  at: Size,
  fixed_pages: Pages,
  after: [Packed],
) -> List<Packed> {
  kept = List.filled_by(
    @total.pages() + 1,
    ad_pages => packed(survey.cost_to_keep(at, fixed_pages + ad_pages + 1)),
  )

  lift = if survey.may_move(at) { packed(detour_cost) } else { impossible }
  size = survey.shape_of[at].map(shape => @sizes[shape]) else Tally {}
  var costs = List.filled<Packed>(after.size, impossible)
  for color in 0..=@total.color {
    for plain in 0..=@total.plain {
      cell = @cell(Tally { plain, color })
      onward = after[cell]
      if onward >= @ceiling { continue }

      costs[cell] = min(impossible, lift + onward)
      if color >= size.color and plain >= size.plain {
        from = cell - @cell(size)
        costs[from] = min(costs[from], kept[color + plain - size.pages()] + onward)
      }
    }
  }

  costs
}

// Lowers each cost to what it would be after dropping in some advertisements, if that's less, and
// counts the cells that aren't dead.
fn Outlook.allow_drops(self, fixed_pages: Pages, edit costs: [Packed]) -> Int {
  drop = packed(detour_cost)
  var live_cells = 0
  for color in reverse 0..=@total.color {
    for plain in reverse 0..=@total.plain {
      cell = @cell(Tally { plain, color })
      onward = costs[cell]
      if onward >= @ceiling { continue }

      live_cells += 1
      for shape, size in @sizes {
        if color < size.color or plain < size.plain { continue }
        from = cell - @cell(size)
        if drop + onward < costs[from]
            and @may_land[shape][fixed_pages + color + plain - size.pages()] {
          costs[from] = drop + onward
        }
      }
    }
  }

  live_cells
}

fn packed(cost: Cost?) -> Packed {
  known = cost else return impossible
  known.problems * per_problem + known.detours * per_detour + known.renumbered
}

// How many tallies there are up to this one.
fn Tally.cells(self) -> Size { (@plain + 1) * (@color + 1) }

fn Tally.pages(self) -> Int { @plain + @color }

// The tally with one more advertisement of this shape.
pub fn Tally.plus(self, shape: Shape) -> Tally {
  more = tally_of(shape, true)
  Tally { plain: @plain + more.plain, color: @color + more.color }
}

fn tally_of(shape: Shape, counts_color: Bool) -> Tally {
  ad = shape.example
  if counts_color and ad.color_pages > 0 {
    Tally { color: ad.pages }
  } else {
    Tally { plain: ad.pages }
  }
}

fn total_of(shapes: [Shape], counts_color: Bool) -> Tally {
  Tally {
    plain: shapes.sum(shape => tally_of(shape, counts_color).plain * shape.count),
    color: shapes.sum(shape => tally_of(shape, counts_color).color * shape.count),
  }
}
