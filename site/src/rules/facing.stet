// Which pages face each other in a magazine that's bound on the right.
//
// The covers aren't counted. Page 1 is a left-hand page, opposite the inside of the front cover.
// After it the reader sees 2 on the right with 3 on the left, then 4 with 5, and so on. These
// numbers count from the front, whatever the folios are.

pub type Side = right | left

// The numbers of the two pages that show together. A side with none is the inside of a cover.
pub data Spread { right: Int?, left: Int? }

pub fn side_of(number: Int) -> Side {
  if number % 2 == 0 { :right } else { :left }
}

// How many leaves have been turned when this page shows.
pub fn turns_to(number: Size) -> Size { number / 2 }

// What shows after turning this many leaves of a magazine that has `total` pages.
pub fn spread_after(turns: Size, total: Size) -> Spread {
  Spread { right: if_printed(turns * 2, total), left: if_printed(turns * 2 + 1, total) }
}

fn if_printed(number: Int, total: Size) -> Int? {
  if 1 <= number <= total { number } else { none }
}

// Whether a picture on this page and the next is seen whole, with its first half on the right.
pub fn faces_next(number: Int, total: Size) -> Bool {
  side_of(number) == :right and 1 <= number < total
}

pub proof fn facing_pages_show_together(number: Size, turns: Size, total: Size) {
  spec together = Spread { right: number, left: number + 1 }
  claim if faces_next(number, total) { spread_after(turns_to(number), total) == together }
  claim if spread_after(turns, total) == together { faces_next(number, total) }
}
