// Finds the pictures that are split, and the color pages that are on the wrong paper.
import ./bundle { Paper, papers_of }
import ./facing { faces_next }
import ./issue { Issue }
import ./item { Item }
import ./layout { Page, lay_out, pages_before, start_pages }

// `split` has the picture's first page, counted within its item.
pub type Fault = wrong_paper | split(first: Int)

pub data Problem { item_id: Int, fault: Fault }

// What would be wrong with an item if it started on this page.
pub fn faults_at(item: Item, start: Int, papers: [Paper]) -> List<Fault> {
  claim result.has(:wrong_paper)
    == any number in start..start + item.color_pages { papers.get(number - 1) != Paper.color }
  claim every first in item.pictures {
    result.has(:split(first)) == not faces_next(start + first - 1, papers.size)
  }

  var faults = List<Fault>()
  if not is_color_paper(papers, start, item.color_pages) { faults.push(:wrong_paper) }
  for first in item.pictures {
    if not faces_next(start + first - 1, papers.size) { faults.push(:split(first)) }
  }

  faults
}

fn is_color_paper(papers: [Paper], start: Int, count: Int) -> Bool {
  for number in start..start + count {
    if papers.get(number - 1) != Paper.color { return false }
  }

  true
}

// Every problem in an issue, in the order of its items.
pub fn problems_in(issue: Issue) -> List<Problem> {
  claim every at, item in issue.items {
    every fault in faults_at(item, start_pages(issue.items)[at], papers_of(issue.bundles)) {
      result.has(Problem { item_id: item.id, fault })
    }
  }

  claim every problem in result {
    any at, item in issue.items {
      item.id == problem.item_id
        and faults_at(item, start_pages(issue.items)[at], papers_of(issue.bundles))
          .has(problem.fault)
    }
  }

  papers = papers_of(issue.bundles)
  starts = start_pages(issue.items)
  var problems = List<Problem>()
  for at, item in issue.items {
    for fault in faults_at(item, starts[at], papers) {
      problems.push(Problem { item_id: item.id, fault })
    }
  }

  problems
}

// Whether the issue can go to the printer. The claims say what a reader would then find.
pub fn is_ready(issue: Issue) -> Bool {
  claim if result {
    every at in 0..issue.items.size { reads_well(lay_out(issue), issue.items, at) }
  }

  issue.pages_over() == 0 and problems_in(issue).is_empty()
}

// The item's last page is printed, its color pages are on color paper, and each of its pictures
// begins on an even page and ends on the next.
spec fn reads_well(pages: [Page], items: [Item], at: Size) -> Bool {
  item = items[at]
  before = pages_before(items, at)
  is_whole = before + item.pages <= pages.size
  has_its_color = every index in before..before + item.color_pages { pages[index].paper == :color }
  has_whole_pictures = every first in item.pictures {
    right = pages[before + first - 1]
    left = pages[before + first]
    right.number % 2 == 0 and right.holds == :part(at, first) and left.holds == :part(at, first + 1)
  }

  is_whole and has_its_color and has_whole_pictures
}
