test "a picture needs two pages of its own" {
  expect pictures_fit([], 1)
  expect pictures_fit([1, 3], 4)
  expect not pictures_fit([4], 4)
  expect not pictures_fit([1, 2], 4)
  expect not pictures_fit([3, 1], 4)
}

test "only an advertisement that isn't pinned is movable" {
  ad = Item { kind: :ad, title: "Soda", pages: 1 }
  expect ad.is_movable()
  expect not Item { ..ad, is_pinned: true }.is_movable()
  expect not Item { ..ad, kind: each(Kind.chapter, Kind.feature, Kind.empty) }.is_movable()
}
