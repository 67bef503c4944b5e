// The least that the rest of a running order can cost, which tells the search which routes are
// worth following. It's worked out backward, as if advertisements of any shape were always at hand.
import ./survey { Cost, Survey, detour_cost }

// `costs[at][ad_pages]` is for a route that reaches an item with that many pages of movable
// advertisements behind it. It's none if every way on from there makes something worse.
pub type Outlook { costs: List<List<Cost?>> }

pub fn Outlook.new(survey: Survey) -> Outlook {
  all_ad_pages = survey.shapes.sum(shape => shape.example.pages * shape.count)
  var finish = List.filled<Cost?>(all_ad_pages + 1, none)
  finish[all_ad_pages] = Cost {}

  var costs: List<List<Cost?>> = [with_drops(survey, finish)]
  for at in reverse 0..survey.lineup.size {
    costs.insert(0, with_drops(survey, passing(survey, at, costs[0])))
  }

  Outlook { costs }
}

pub fn Outlook.least_cost(self, at: Size, ad_pages: Int) -> Cost? { @costs[at][ad_pages] }

// The costs from an item on, if it's kept or lifted straight away.
fn passing(survey: Survey, at: Size, after: [Cost?]) -> List<Cost?> {
  item = survey.lineup[at].item
  var fixed_pages = 0
  for earlier, placed in survey.lineup[..at] {
    if not survey.may_move(earlier) { fixed_pages += placed.item.pages }
  }

  List.filled_by(after.size, ad_pages => {
    kept = survey.cost_to_keep(at, fixed_pages + ad_pages + 1)
    if not survey.may_move(at) { return both(kept, after[ad_pages]) }

    cheaper(
      both(kept, after.get(ad_pages + item.pages) else none),
      both(detour_cost, after[ad_pages]),
    )
  })
}

// Lowers each cost to what it would be after dropping in some advertisements, if that's less.
fn with_drops(survey: Survey, take costs: List<Cost?>) -> List<Cost?> {
  for ad_pages in reverse 0..costs.size {
    for shape in survey.shapes {
      onward = costs.get(ad_pages + shape.example.pages) else continue
      costs[ad_pages] = cheaper(costs[ad_pages], both(detour_cost, onward))
    }
  }

  costs
}

fn both(first: Cost?, second: Cost?) -> Cost? { (try first).plus(try second) }

fn cheaper(first: Cost?, second: Cost?) -> Cost? {
  one = first else return second
  other = second else return first
  if one <= other { one } else { other }
}
