// Searches for the best places for the movable advertisements.
//
// The search walks down the running order. At each item, a route can keep it, lift it out if it's
// movable, or first drop in an advertisement from elsewhere. Advertisements of the same shape are
// interchangeable, so two routes that have placed as many of each shape have reached the same page
// with the same choices left, and only the cheaper one goes on.
//
// Nothing here is proved. proposal.stet checks each answer before anyone sees it.
import ./bundle { Paper, papers_of }
import ./issue { Issue }
import ./item { Item }
import ./layout { start_pages }
import ./problems { Fault, faults_at }

// About how many steps a search may try. Past that it follows only its cheapest routes.
pub const usual_effort = 400_000

// `order` has every item's id, and `moved` those of the advertisements that were lifted.
pub data Arrangement { order: List<Int>, moved: List<Int> }

// `is_exhaustive` is false if routes were given up, so that a better answer may have been missed.
pub data Outcome { best: Arrangement?, is_exhaustive: Bool }

// The fields are in order of importance. A lift and a drop each count as a detour.
data Cost { problems: Int = 0, detours: Int = 0, renumbered: Int = 0 }
Cost is Ordered

type Detour = lift(at: Size) | drop(shape: Size, before: Size)

// `placed` counts the advertisements of each shape that are on pages so far.
data Route {
  placed: List<Int>,
  next_page: Int = 1,
  cost: Cost = Cost {},
  detours: List<Detour> = [],
}

// The routes that have reached one item, grouped by how many advertisements they have placed.
type Frontier { groups: List<Map<List<Int>, Route>> }

data Shape { example: Item, count: Int }

// What the search needs to know about the issue as it stands.
type Survey {
  items: List<Item>,
  papers: List<Paper>,
  starts: List<Size>,
  faults: List<List<Fault>>,
  problem_count: Int,
  shapes: List<Shape>,
  shape_of: List<Size?>,
}

// Finds the arrangement that leaves the fewest problems, and among those moves the fewest
// advertisements. It has to fix at least one problem and add none, and an advertisement is only
// moved to where it has no problem itself.
pub fn search(issue: Issue, effort: Int = usual_effort) -> Outcome {
  survey = Survey(issue)
  ad_count = issue.items.count(item => item.is_movable())
  width = max(1, effort / ((issue.items.size + 1) * (ad_count + 1) * (survey.shapes.size + 2)))
  var frontier = Frontier(ad_count), is_exhaustive = true
  frontier.offer(Route { placed: List.filled(survey.shapes.size, 0) })

  for at in 0..=issue.items.size {
    var next = Frontier(ad_count)
    for group in 0..=ad_count {
      if frontier.groups[group].size > width { is_exhaustive = false }
      for route in frontier.cheapest(group, width) {
        for shape in 0..survey.shapes.size { frontier.offer(survey.drop(route, shape, at)) }
        next.offer(survey.keep(route, at))
        next.offer(survey.lift(route, at))
      }
    }

    frontier = next
  }

  [finished] = frontier.cheapest(ad_count, 1) else return Outcome { best: none, is_exhaustive }
  Outcome { best: survey.arrange(finished), is_exhaustive }
}

fn Frontier.new(ad_count: Size) -> Frontier {
  Frontier { groups: List.filled(ad_count + 1, Map()) }
}

fn Frontier.offer(edit self, take offered: Route?) {
  route = offered else return
  edit group = @groups[route.placed.sum()]
  if group.get(route.placed) is some(rival) and rival.cost <= route.cost { return }
  group[route.placed] = route
}

fn Frontier.cheapest(self, group: Size, count: Size) -> List<Route> {
  var routes = @groups[group].values()
  routes.sort_by(route => route.cost)
  routes.truncate(count)
  routes
}

fn Survey.new(issue: Issue) -> Survey {
  items = issue.items
  (papers, starts) = (papers_of(issue.bundles), start_pages(items))
  faults = List.filled_by(items.size, at => faults_at(items[at], starts[at], papers))
  shapes = shapes_among(items)
  shape_of: List<Size?> = items.map(item => shapes.find_where(shape => shape.fits(item)))
  problem_count = faults.sum(found => found.size)
  Survey { items, papers, starts, faults, problem_count, shapes, shape_of }
}

fn shapes_among(items: [Item]) -> List<Shape> {
  var shapes = List<Shape>()
  for item in items {
    if shapes.find_where(shape => shape.fits(item)) is some(at) {
      shapes[at].count += 1
    } else if item.is_movable() {
      shapes.push(Shape { example: item, count: 1 })
    }
  }

  shapes
}

fn Shape.fits(self, item: Item) -> Bool {
  item.is_movable()
    and item.pages == @example.pages
    and item.color_pages == @example.color_pages
    and item.pictures == @example.pictures
}

// Leaves the item in its place. After the last item there's nothing to place.
fn Survey.keep(self, route: Route, at: Size) -> Route? {
  item = @items.get(at) else return route
  faults = faults_at(item, route.next_page, @papers)
  if faults.any(fault => not @faults[at].has(fault)) { return none }
  if route.cost.problems + faults.size >= @problem_count { return none }

  var next = route
  if @shape_of[at] is some(shape) {
    if route.placed[shape] == @shapes[shape].count { return none }
    next.placed[shape] += 1
  }

  next.cost.problems += faults.size
  if route.next_page != @starts[at] { next.cost.renumbered += 1 }
  next.next_page += item.pages
  next
}

fn Survey.lift(self, route: Route, at: Size) -> Route? {
  if not (try @items.get(at)).is_movable() { return none }

  var next = route
  next.cost.detours += 1
  next.detours.push(:lift(at))
  next
}

fn Survey.drop(self, route: Route, shape: Size, before: Size) -> Route? {
  Shape { example, count } = @shapes[shape]
  if route.placed[shape] == count { return none }
  if not faults_at(example, route.next_page, @papers).is_empty() { return none }

  var next = route
  next.placed[shape] += 1
  next.next_page += example.pages
  next.cost.detours += 1
  next.detours.push(:drop(shape, before))
  next
}

// Turns a finished route into an order. Each drop takes the first lifted advertisement that fits.
fn Survey.arrange(self, route: Route) -> Arrangement {
  var lifted = List<Item>()
  for detour in route.detours {
    if detour is :lift(at) { lifted.push(@items[at]) }
  }

  moved = lifted.map(ad => ad.id)
  var order = List<Int>()
  for at in 0..=@items.size {
    for detour in route.detours {
      if detour is :drop(shape, before) and before == at {
        found = lifted.find_where(ad => @shapes[shape].fits(ad))
          else panic("a finished route lifts as many of a shape as it drops")
        order.push(lifted.remove(found).id)
      }
    }

    if @items.get(at) is some(item) and not moved.has(item.id) { order.push(item.id) }
  }

  Arrangement { order, moved }
}
