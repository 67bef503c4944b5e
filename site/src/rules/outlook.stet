// The least that the rest of a running order can cost, which tells the search which routes are
// worth following. It's worked out backward, as if advertisements of any shape were always at hand.
import ./problems { faults_at }
import ./survey { Cost, Shape, Survey, detour_cost }

// A rough outlook lets an advertisement land anywhere. A close one lets it land only where it has
// no problem, and counts the pages of those with color apart, so it sees when color paper runs out.
pub type Focus = rough | close

// Counting color apart multiplies the work, so it's left off if it would take more steps than this.
const max_close_effort = 2_000_000

// A cost is kept as one number that sorts as it does, since a search for swaps adds up millions.
const per_detour = 1 << 8
const per_problem = 1 << 23
const impossible = 1 << 40

// The pages of some movable advertisements.
pub data Tally { plain: Int = 0, color: Int = 0 }

// `costs[at]` has a cell for each tally that a route can have behind it when it reaches an item.
// That's `impossible` if every way on from there makes something worse. `sizes` has each shape's
// tally, and `may_land` whether it can be dropped in after so many pages.
pub type Outlook {
  costs: List<List<Int>> = [],
  total: Tally,
  sizes: List<Tally>,
  may_land: List<List<Bool>>,
}

pub fn Outlook.new(survey: Survey, focus: Focus = :rough) -> Outlook {
  split = total_of(survey.shapes, counts_color: true)
  counts_color = focus == :close and effort_for(survey, split) <= max_close_effort
  pages: Size = survey.lineup.sum(placed => placed.item.pages)
  var outlook = Outlook {
    total: total_of(survey.shapes, counts_color: counts_color),
    sizes: survey.shapes.map(shape => tally_of(shape, counts_color)),
    may_land: survey.shapes.map(shape => List.filled_by(
      pages,
      before => focus == :rough or faults_at(shape.example, before + 1, survey.papers).is_empty(),
    )),
  }

  var fixed_pages: Int = pages - split.pages()
  var costs = List.filled(outlook.cell(outlook.total) + 1, impossible)
  costs[outlook.cell(outlook.total)] = 0
  outlook.costs.push(outlook.with_drops(fixed_pages, costs))
  for at in reverse 0..survey.lineup.size {
    if not survey.may_move(at) { fixed_pages -= survey.lineup[at].item.pages }
    passed = outlook.passing(survey, at, fixed_pages, outlook.costs[0])
    outlook.costs.insert(0, outlook.with_drops(fixed_pages, passed))
  }

  outlook
}

// For a route that reaches an item with these advertisements behind it.
pub fn Outlook.least_cost(self, at: Size, behind: Tally = Tally {}) -> Cost? {
  cost = @costs[at][if @total.color == 0 { behind.pages() } else { @cell(behind) }]
  if cost == impossible { return none }

  Cost {
    problems: cost / per_problem,
    detours: cost % per_problem / per_detour,
    renumbered: cost % per_detour,
  }
}

// About how many steps it took.
pub fn Outlook.effort(self, survey: Survey) -> Int { effort_for(survey, @total) }

fn effort_for(survey: Survey, total: Tally) -> Int {
  (survey.lineup.size + 1) * (total.plain + 1) * (total.color + 1) * (survey.shapes.size + 2)
}

fn Outlook.cell(self, tally: Tally) -> Int { tally.color * (@total.plain + 1) + tally.plain }

// The costs from an item on, if it's kept or lifted straight away.
fn Outlook.passing(self, survey: Survey, at: Size, fixed_pages: Int, after: [Int]) -> List<Int> {
  kept = List.filled_by(
    @total.pages() + 1,
    ad_pages => packed(survey.cost_to_keep(at, fixed_pages + ad_pages + 1)),
  )

  lift = if survey.may_move(at) { packed(detour_cost) } else { impossible }
  size = survey.shape_of[at].map(shape => @sizes[shape]) else Tally {}
  step = @cell(size)
  var costs = List<Int>()
  for color in 0..=@total.color {
    for plain in 0..=@total.plain {
      cell = costs.size
      var least = min(impossible, lift + after[cell])
      if color + size.color <= @total.color and plain + size.plain <= @total.plain {
        least = min(least, kept[color + plain] + after[cell + step])
      }

      costs.push(least)
    }
  }

  costs
}

// Lowers each cost to what it would be after dropping in some advertisements, if that's less.
fn Outlook.with_drops(self, fixed_pages: Int, take costs: List<Int>) -> List<Int> {
  drop = packed(detour_cost)
  for color in reverse 0..=@total.color {
    for plain in reverse 0..=@total.plain {
      cell = color * (@total.plain + 1) + plain
      for shape, size in @sizes {
        if color + size.color <= @total.color
            and plain + size.plain <= @total.plain
            and @may_land[shape][fixed_pages + color + plain] {
          costs[cell] = min(costs[cell], drop + costs[cell + @cell(size)])
        }
      }
    }
  }

  costs
}

fn packed(cost: Cost?) -> Int {
  known = cost else return impossible
  known.problems * per_problem + known.detours * per_detour + known.renumbered
}

fn Tally.pages(self) -> Int { @plain + @color }

// The tally with one more advertisement of this shape.
pub fn Tally.plus(self, shape: Shape) -> Tally {
  more = tally_of(shape, true)
  Tally { plain: @plain + more.plain, color: @color + more.color }
}

fn tally_of(shape: Shape, counts_color: Bool) -> Tally {
  ad = shape.example
  if counts_color and ad.color_pages > 0 { Tally { color: ad.pages } } else { Tally { plain: ad.pages } }
}

fn total_of(shapes: [Shape], counts_color: Bool = true) -> Tally {
  Tally {
    plain: shapes.sum(shape => tally_of(shape, counts_color).plain * shape.count),
    color: shapes.sum(shape => tally_of(shape, counts_color).color * shape.count),
  }
}
