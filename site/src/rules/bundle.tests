test "each page is on its bundle's paper" {
  bundles = [Bundle { pages: 4, paper: :color }, Bundle { pages: 8, paper: :pink }]
  expect papers_of(bundles) == List.filled(4, Paper.color) + List.filled(8, Paper.pink)
  expect printed_before(bundles, 1) == 4
  expect papers_of([]).is_empty()
}

test "a bundle is made of whole sheets" {
  expect BundleSize.of(each(4, 12, 64)) is not none
  expect BundleSize.of(each(0, 2, 6, 68)) is none
}
