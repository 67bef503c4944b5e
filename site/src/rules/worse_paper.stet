// Compares how much of each item's color is off color paper, before and after a change.
import ./bundle { Paper, papers_of }
import ./issue { Issue }
import ./item { Item }
import ./layout { pages_before, start_pages }
import ./problems { count_wrong_paper }

// Wrong paper is one problem however many pages it takes in, so it can get worse and not be new.
pub fn with_worse_paper(before: Issue, after: Issue) -> List<Item> {
  claim result.is_empty() == spares_the_color(before, after)
  claim every was, item in before.items { result.has(item) == loses_color(before, was, after) }

  (had, has) = (wrong_paper_counts(before), wrong_paper_counts(after))
  var worse = List<Item>()
  for was, item in before.items {
    if after.position_of(item.id) is some(now) and has[now] > had[was] { worse.push(item) }
  }

  worse
}

pub spec fn spares_the_color(before: Issue, after: Issue) -> Bool {
  every was, item in before.items {
    every now, other in after.items {
      if other.id == item.id { color_lost(after, now) <= color_lost(before, was) }
    }
  }
}

// Whether the item that was at this position ends up with more of its color off color paper.
pub spec fn loses_color(before: Issue, was: Size, after: Issue) -> Bool {
  any now, other in after.items {
    other.id == before.items[was].id and color_lost(after, now) > color_lost(before, was)
  }
}

// How many color pages of the item at this position aren't on color paper.
spec fn color_lost(issue: Issue, at: Size) -> Int {
  before = pages_before(issue.items, at)
  range_list(before, before + issue.items[at].color_pages)
    .count(index => papers_of(issue.bundles).get(index) != Paper.color)
}

fn wrong_paper_counts(issue: Issue) -> List<Int> {
  claim result.size == issue.items.size
  claim every at, count in result { count == color_lost(issue, at) }

  (papers, starts) = (papers_of(issue.bundles), start_pages(issue.items))
  List.filled_by(issue.items.size, at => count_wrong_paper(issue.items[at], starts[at], papers))
}
