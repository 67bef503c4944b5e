import test_tabs { css, open_tab, role }

with test_tabs

test "the plan shows every printed page once, and marks the spare ones empty" {
  tab = open_tab("/")
  expect tab.texts(css(".folio")) == List.filled_by(408, index => "{index + 1}")
  expect tab.is_visible(role(:button, "Page 5: Thunder Ronin, page 1"))
  expect tab.is_visible(role(:button, "Page 57: Last Serve!, page 8, split picture"))
  expect tab.is_visible(role(:button, "Page 241: Paper Crane War, page 3, wrong paper"))
  expect tab.is_visible(role(:button, "Page 406: Contents & Next Week, page 2"))
  expect tab.is_visible(role(:button, "Page 407: Empty"))
}

test "the pages run from right to left, and a picture's halves touch" {
  tab = open_tab("/")
  first = tab.bounding_box(role(:button, "Page 2: Star Forge VII, page 1"))
  second = tab.bounding_box(role(:button, "Page 3: Star Forge VII, page 2"))
  overleaf = tab.bounding_box(role(:button, "Page 4: Ramune Fizz, page 1"))
  expect (first.x - (second.x + second.width)).abs() < 1.0
  expect second.x - (overleaf.x + overleaf.width) > 4.0
}

test "on a phone the side panes become tabs" {
  tab = open_tab("/")
  tab.resize(390, 800)
  expect tab.texts(css("[role=tab] .count")) == ["4"]
  expect not tab.overflows_horizontally(css("html"))
  tab.click(role(:tab, "Lineup"))
  expect tab.count(css(".order-row")) == 41 and tab.count(css(".page")) == 0
  tab.resize(1200, 800)
  expect tab.count(css(".order-row")) == 41 and tab.count(css(".page")) == 408
}
