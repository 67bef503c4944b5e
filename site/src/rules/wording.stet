// Puts pages and problems into an editor's words.
import ./bundle { Paper }
import ./item { Item }
import ./lineup { Placed }
import ./problems { Fault }

// Writes "7" or "7–9".
pub fn page_range(first: Int, last: Int) -> Text {
  if first == last { "{first}" } else { "{first}–{last}" }
}

// Writes "page 7" or "pages 7–9, 12". The numbers have to be in order.
pub fn name_pages(numbers: [Int]) -> Text {
  var ranges = List<Text>(), start = 0
  for at, number in numbers {
    if numbers.get(at + 1) == number + 1 { continue }
    ranges.push(page_range(numbers[start], number))
    start = at + 1
  }

  noun = if numbers.size == 1 { "page" } else { "pages" }
  "{noun} {ranges.join(", ")}"
}

pub table name_fault(fault: Fault) -> Str {
  :wrong_paper => "Wrong paper"
  :split(_)    => "Split picture"
}

pub fn explain(placed: Placed, fault: Fault, papers: [Paper]) -> Text {
  match fault {
    :split(_) => explain_split(placed.item, placed.page_of(fault), papers.size)
    :wrong_paper => explain_paper(placed, papers)
  }
}

fn explain_split(item: Item, number: Int, total: Size) -> Text {
  if number >= total { return "The picture runs past the last page." }

  fact = "Pages {number} and {number + 1} are back to back, not facing."
  if not item.has_clashing_pictures() { return fact }

  "{fact} Its pictures start an odd number of pages apart, so no move can make them all face."
}

fn explain_paper(placed: Placed, papers: [Paper]) -> Text {
  in_color = List.filled_by(placed.item.color_pages, offset => placed.first_page + offset)
  on_newsprint = in_color.filter(number => number <= papers.size and papers[number - 1] != :color)
  if on_newsprint.is_empty() { return "Its color runs past the last page." }

  "Color falls on newsprint on {name_pages(on_newsprint)}."
}
