test "four pages open as 1, then 2 on the right of 3, then 4" {
  expect spread_after(0, 4) == Spread { right: none, left: 1 }
  expect spread_after(1, 4) == Spread { right: 2, left: 3 }
  expect spread_after(2, 4) == Spread { right: 4, left: none }
}

test "the two sides of a leaf don't face each other, and the last page faces nothing" {
  expect [0, 1, 2, 3, 4, 5, 6, 7, 8, 9, 10].filter(number => faces_next(number, 8)) == [2, 4, 6]
}
