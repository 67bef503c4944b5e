// Searches for the best places for the movable advertisements.
//
// The search walks down the running order. At each item, a route can keep it, lift it out if it's
// movable, or first drop in an advertisement from elsewhere. Advertisements of the same shape are
// interchangeable, so two routes that have placed as many of each shape have reached the same page
// with the same choices left, and only the cheaper one goes on.
//
// If there are too many routes, it follows the most promising. Those can all be dead ends, as when
// a color advertisement is lifted and has nowhere to land. So it also follows each route that's
// within one advertisement of the present order, which covers every single move.
//
// Nothing here is proved. Each answer has to pass the check in promises.stet before anyone sees it.
import ./issue { Issue }
import ./item { Item }
import ./outlook { Outlook, Tally }
import ./problems { faults_at }
import ./survey { Cost, Survey, detour_cost, usual_effort }

// `order` has every item's id, and `moved` those of the advertisements that were lifted.
pub data Arrangement { order: List<Int>, moved: List<Int> }

// `is_exhaustive` is false if routes were given up, so that a better answer may have been missed.
pub data Outcome { best: Arrangement?, is_exhaustive: Bool }

type Detour = lift(at: Size) | drop(shape: Size, before: Size)

// `placed` counts the advertisements of each shape that are on pages so far, and `ad_pages` is how
// many pages those take.
data Route {
  placed: List<Int>,
  ad_pages: Tally = Tally {},
  next_page: Int = 1,
  cost: Cost = Cost {},
  detours: List<Detour> = [],
}

// The routes that have reached one item, grouped by how many advertisements they have placed.
type Frontier { groups: List<Map<List<Int>, Route>> }

// Finds the arrangement that leaves the fewest problems, and among those moves the fewest
// advertisements. It has to fix at least one problem, add none, and put no more of any item's color
// on newsprint. An advertisement is only moved to where it has no problem itself, and
// never into or past the pinned ones at either end.
pub fn search(issue: Issue, effort: Int = usual_effort) -> Outcome {
  survey = Survey(issue)
  problems = survey.lineup.sum(placed => placed.faults.size)
  search_below(survey, Outlook(survey), Cost { problems }, effort)
}

// About how many steps the narrowest search takes.
pub fn least_effort(survey: Survey) -> Int {
  (survey.lineup.size + 1) * (survey.ad_count() + 1) * (survey.shapes.size + 2)
}

// Finds the cheapest arrangement of a survey's lineup, if it costs less than `to_beat`.
pub fn search_below(survey: Survey, outlook: Outlook, to_beat: Cost, effort: Int) -> Outcome {
  ad_count = survey.ad_count()
  width = max(1, effort / least_effort(survey))
  var frontier = Frontier(ad_count)
  var is_exhaustive = survey.has_every_ad()
  var placed_now = List.filled(survey.shapes.size, 0)
  frontier.offer(Route { placed: placed_now })

  for at in 0..=survey.lineup.size {
    var next = Frontier(ad_count)
    for group in 0..=ad_count {
      routes = by_promise(frontier.groups[group].values(), outlook, at, to_beat)
      for routes_ahead, route in routes {
        if routes_ahead >= width and route.distance_from(placed_now) > 1 {
          is_exhaustive = false
          continue
        }

        for shape in 0..survey.shapes.size { frontier.offer(route.dropping(survey, shape, at)) }
        next.offer(route.keeping(survey, at))
        next.offer(route.lifting(survey, at))
      }
    }

    frontier = next
    if survey.shape_of.get(at) is some(some(shape)) { placed_now[shape] += 1 }
  }

  [finished] = frontier.groups[ad_count].values() else return Outcome { best: none, is_exhaustive }
  Outcome { best: finished.arrangement(survey), is_exhaustive }
}

// Keeps the routes that might end up costing less than `to_beat`, the most promising first.
fn by_promise(take routes: List<Route>, outlook: Outlook, at: Size, to_beat: Cost) -> List<Route> {
  routes.retain(route => route.at_best(outlook, at) is some(cost) and cost < to_beat)
  routes.sort_by(route => route.at_best(outlook, at) else panic("those with no way on have gone"))
  routes
}

fn Route.at_best(self, outlook: Outlook, at: Size) -> Cost? {
  @cost.plus(try outlook.least_cost(at, behind: @ad_pages))
}

// By how many advertisements the route differs from one that has placed these.
fn Route.distance_from(self, placed: [Int]) -> Int {
  var distance = 0
  for shape, count in placed { distance += (@placed[shape] - count).abs() }

  distance
}

fn Frontier.new(ad_count: Size) -> Frontier {
  Frontier { groups: List.filled(ad_count + 1, Map()) }
}

fn Frontier.offer(edit self, take offered: Route?) {
  route = offered else return
  edit group = @groups[route.placed.sum()]
  if group.get(route.placed) is some(rival) and rival.cost <= route.cost { return }
  group[route.placed] = route
}

// Leaves the item in its place. After the last item there's nothing to place.
fn Route.keeping(self, survey: Survey, at: Size) -> Route? {
  pages = survey.lineup.get(at)?.item.pages else return self
  cost = try survey.cost_to_keep(at, @next_page)
  var next = Route { ..self, next_page: @next_page + pages, cost: @cost.plus(cost) }
  if survey.shape_of[at] is some(shape) {
    if @placed[shape] == survey.shapes[shape].count { return none }
    next.placed[shape] += 1
    next.ad_pages = @ad_pages.plus(survey.shapes[shape])
  }

  next
}

fn Route.lifting(self, survey: Survey, at: Size) -> Route? {
  if survey.may_move(at) { @taking(:lift(at)) } else { none }
}

fn Route.dropping(self, survey: Survey, shape: Size, before: Size) -> Route? {
  ad = survey.shapes[shape].example
  if not survey.may_drop(before) or @placed[shape] == survey.shapes[shape].count { return none }
  if not faults_at(ad, @next_page, survey.papers).is_empty() { return none }

  var next = @taking(:drop(shape, before))
  next.placed[shape] += 1
  next.ad_pages = @ad_pages.plus(survey.shapes[shape])
  next.next_page += ad.pages
  next
}

fn Route.taking(self, detour: Detour) -> Route {
  Route { ..self, cost: @cost.plus(detour_cost), detours: @detours + [detour] }
}

// Turns a finished route into an order. Each drop takes the first lifted advertisement that fits.
fn Route.arrangement(self, survey: Survey) -> Arrangement {
  var lifted = List<Item>()
  for detour in @detours {
    if detour is :lift(at) { lifted.push(survey.lineup[at].item) }
  }

  moved = lifted.map(ad => ad.id)
  var order = List<Int>()
  for at in 0..=survey.lineup.size {
    for detour in @detours {
      if detour is :drop(shape, before) and before == at {
        found = lifted.find_where(ad => survey.shapes[shape].fits(ad))
          else panic("a finished route lifts as many of a shape as it drops")
        order.push(lifted.remove(found).id)
      }
    }

    if survey.lineup.get(at)?.item is some(item) and not moved.has(item.id) { order.push(item.id) }
  }

  Arrangement { order, moved }
}
