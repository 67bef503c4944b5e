// Puts pages and problems into an editor's words. Pages are given by their numbers from the front,
// and are written as their folios.
import ./bundle { Paper }
import ./issue { Issue }
import ./item { Item }
import ./lineup { Placed }
import ./problems { Fault, Problem }

// Writes "7" or "7–9".
pub fn page_range(issue: Issue, first: Int, last: Int) -> Text {
  if first == last { "{issue.folio(first)}" } else { "{issue.folio(first)}–{issue.folio(last)}" }
}

// Writes "page 7" or "pages 7–9, 12". The numbers have to be in order.
pub fn name_pages(issue: Issue, numbers: [Int]) -> Text {
  var ranges = List<Text>(), start = 0
  for at, number in numbers {
    if numbers.get(at + 1) == number + 1 { continue }
    ranges.push(page_range(issue, numbers[start], number))
    start = at + 1
  }

  noun = if numbers.size == 1 { "page" } else { "pages" }
  "{noun} {ranges.join(", ")}"
}

pub fn name_place(follows: Text?) -> Text {
  if follows is some(title) { "after {title}" } else { "at the front" }
}

// Writes "everything" or "2 of 3".
pub fn name_fixed(present: [Problem], left: [Problem]) -> Text {
  if left.is_empty() { "everything" } else { "{present.size - left.size} of {present.size}" }
}

pub table name_fault(fault: Fault) -> Str {
  :wrong_paper => "Wrong paper"
  :split(_)    => "Split picture"
}

pub fn explain(issue: Issue, placed: Placed, fault: Fault, papers: [Paper]) -> Text {
  match fault {
    :split(_) => explain_split(issue, placed.item, placed.page_of(fault), papers.size)
    :wrong_paper => explain_paper(issue, placed, papers)
  }
}

fn explain_split(issue: Issue, item: Item, number: Int, total: Size) -> Text {
  if number >= total { return "The picture runs past the last page." }

  fact = "Pages {issue.folio(number)} and {issue.folio(number + 1)} are back to back, not facing."
  if not item.has_clashing_pictures() { return fact }

  "{fact} Its pictures start an odd number of pages apart, so no move can make them all face."
}

fn explain_paper(issue: Issue, placed: Placed, papers: [Paper]) -> Text {
  in_color = List.filled_by(placed.item.color_pages, offset => placed.first_page + offset)
  on_newsprint = in_color.filter(number => number <= papers.size and papers[number - 1] != :color)
  if on_newsprint.is_empty() { return "Its color runs past the last page." }

  "Color falls on newsprint on {name_pages(issue, on_newsprint)}."
}
