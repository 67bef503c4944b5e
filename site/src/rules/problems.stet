// Finds the pictures that are split, and the color pages that are on the wrong paper.
import ./bundle { Paper, papers_of }
import ./facing { faces_next }
import ./issue { Issue }
import ./item { Item }
import ./layout { Page, lay_out, pages_before, start_pages }

// `split` has the picture's first page, counted within its item.
pub type Fault = wrong_paper | split(first: Int)

pub data Problem { item_id: Int, fault: Fault }

// What would be wrong with an item if it started on this page.
pub fn faults_at(item: Item, start: Int, papers: [Paper]) -> List<Fault> {
  claim result.has(:wrong_paper)
    == any number in start..start + item.color_pages { papers.get(number - 1) != Paper.color }
  claim every first in item.pictures {
    result.has(:split(first)) == not faces_next(start + first - 1, papers.size)
  }

  // Nothing is split but a picture, and no fault is listed twice.
  claim every fault in result {
    fault == :wrong_paper or any first in item.pictures { fault == :split(first) }
  }

  claim result.all_distinct(fault => fault)

  var faults = List<Fault>()
  if not is_color_paper(papers, start, item.color_pages) { faults.push(:wrong_paper) }
  for first in item.pictures {
    if not faces_next(start + first - 1, papers.size) { faults.push(:split(first)) }
  }

  faults
}

fn is_color_paper(papers: [Paper], start: Int, count: Int) -> Bool {
  for number in start..start + count {
    if papers.get(number - 1) != Paper.color { return false }
  }

  true
}

// How many of an item's color pages wouldn't be on color paper, if it started on this page.
pub fn count_wrong_paper(item: Item, start: Int, papers: [Paper]) -> Int {
  claim result == range_list(start - 1, start - 1 + item.color_pages)
    .count(index => papers.get(index) != Paper.color)

  var count = 0
  for index in start - 1..start - 1 + item.color_pages {
    if papers.get(index) != Paper.color { count += 1 }
  }

  count
}

// Every problem in an issue, in the order of its items.
pub fn problems_in(issue: Issue) -> List<Problem> {
  claim every at, item in issue.items {
    every fault in faults_at(item, start_pages(issue.items)[at], papers_of(issue.bundles)) {
      result.has(Problem { item_id: item.id, fault })
    }
  }

  claim every problem in result {
    any at, item in issue.items {
      item.id == problem.item_id
        and faults_at(item, start_pages(issue.items)[at], papers_of(issue.bundles))
          .has(problem.fault)
    }
  }

  claim result.all_distinct(problem => problem)

  // A proof can only use the claims of a call that's known to return.
  claim every at, item in issue.items {
    faults_at(item, start_pages(issue.items)[at], papers_of(issue.bundles)) returns _
  }

  papers = papers_of(issue.bundles)
  starts = start_pages(issue.items)
  var problems = List<Problem>()
  for at, item in issue.items {
    // No two items share an id, so the problems still to come can't repeat these.
    invariant every problem in problems {
      every later in at..issue.items.size { issue.items[later].id != problem.item_id }
    }

    faults = faults_at(item, starts[at], papers)
    problems += faults.map(fault => Problem { item_id: item.id, fault })
  }

  problems
}

// Numbering the pages another way can't hide a problem, or make one.
pub proof fn numbering_changes_no_problem(issue: Issue, renumbered: Issue) {
  require renumbered.items == issue.items and renumbered.bundles == issue.bundles
  claim problems_in(renumbered) == problems_in(issue)
}

// Whether a reader would find nothing wrong with any item. There may still be empty pages.
pub fn is_problem_free(issue: Issue) -> Bool {
  claim result == every at in 0..issue.items.size { reads_well(lay_out(issue), issue.items, at) }

  problems = problems_in(issue)
  spec pages = lay_out(issue)
  prove every at in 0..issue.items.size {
    reads_well(pages, issue.items, at) == is_faultless(issue, problems, at)
  } by {
    problems_are_what_readers_find(issue, at)
  }

  prove if issue.pages_over() > 0 { not is_faultless(issue, problems, issue.items.size - 1) }

  issue.pages_over() == 0 and problems.is_empty()
}

// Being too long counts as one problem, however many pages it's by.
pub fn count_problems(issue: Issue) -> Int {
  spec is_too_long = issue.items.sum(item => item.pages) > issue.bundles.sum(bundle => bundle.pages)
  claim result == problems_in(issue).size + if is_too_long { 1 } else { 0 }
  claim (result == 0) == is_problem_free(issue)

  problems_in(issue).size + min(issue.pages_over(), 1)
}

// The item's last page is printed, its color pages are on color paper, and each of its pictures
// begins on an even page and ends on the next.
spec fn reads_well(pages: [Page], items: [Item], at: Size) -> Bool {
  opaque

  item = items[at]
  before = pages_before(items, at)
  if before + item.pages > pages.size { return false }

  has_its_color = every index in before..before + item.color_pages { pages[index].paper == :color }
  has_whole_pictures = every first in item.pictures {
    right = pages[before + first - 1]
    left = pages[before + first]
    right.number % 2 == 0 and right.holds == :part(at, first) and left.holds == :part(at, first + 1)
  }

  has_its_color and has_whole_pictures
}

spec fn fits(issue: Issue, at: Size) -> Bool {
  pages_before(issue.items, at) + issue.items[at].pages <= issue.printed_pages()
}

spec fn is_faultless(issue: Issue, problems: [Problem], at: Size) -> Bool {
  fits(issue, at) and every problem in problems { problem.item_id != issue.items[at].id }
}

// The first lemma goes from the issue's problems to one item's faults, and the second from those to
// its pages.
proof fn problems_are_what_readers_find(issue: Issue, at: Size) {
  require at < issue.items.size
  claim reads_well(lay_out(issue), issue.items, at) == is_faultless(issue, problems_in(issue), at)

  faults = faults_at(issue.items[at], start_pages(issue.items)[at], papers_of(issue.bundles))
  faults_are_what_readers_find(issue, at, faults)
}

proof fn faults_are_what_readers_find(issue: Issue, at: Size, faults: [Fault]) {
  require at < issue.items.size
  require faults
    == faults_at(issue.items[at], start_pages(issue.items)[at], papers_of(issue.bundles))
  claim reads_well(lay_out(issue), issue.items, at) == (faults.is_empty() and fits(issue, at))

  prove faults.is_empty() or faults.has(faults[0])
}
