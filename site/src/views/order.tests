import test_tabs { BrowserTab, css, open_tab, role }
import ../rules/helpers { ad, chapter, issue_of, newsprint, numbered_from, pinned }
import ../rules/issue { Issue }
import ../rules/item { Item, Kind }
import ../steps { carry, lineup, move, on_page, open_issue, pinned_titles, toggle_pin }

with test_tabs

test "the lineup counts its items and marks those that have problems" {
  tab = open_tab("/")
  expect tab.texts(css("#order-counts")) == ["20 chapters, 16 ads. Drag to reorder."]
  expect lineup(tab)[3..6] == ["Thunder Ronin 5–29", "G-Pen Ink 30", "Ghost Line Express 31–49"]
  expect tab.texts(css(".order-row:has(.fault) .title"))
    == ["Last Serve!", "Ronin: The Movie", "Paper Crane War"]
  expect tab.texts(css(".order-row .fault")) == ["split", "wrong paper", "wrong paper", "split"]
}

test "moving a chapter renumbers the pages and shows the picture that it splits" {
  tab = open_tab("/")
  move(tab, "Ghost Line Express", -1)
  expect lineup(tab)[4..7] == ["Ghost Line Express 30–48", "G-Pen Ink 49", "Last Serve! 50–68"]
  expect on_page(tab, 41) == "Ghost Line Express, page 12, split picture"
}

test "the plan follows a row that's being carried, and goes back if it's let go by Escape" {
  tab = open_tab("/")
  before = lineup(tab)
  carry(tab, "G-Pen Ink", 2)
  expect on_page(tab, 68) == "G-Pen Ink, page 1"
  tab.press("escape")
  expect on_page(tab, 30) == "G-Pen Ink, page 1" and lineup(tab) == before
}

test "a row can be dragged with the mouse" {
  tab = open_tab("/")
  tab.drag(
    css(".order-row .title", text: "Ramune Fizz"),
    css(".order-row .title", text: "New Year Prize Draw"),
  )
  expect lineup(tab)[..3] == ["Ramune Fizz 1", "New Year Prize Draw 2", "Star Forge VII 3–4"]
}

test "a chapter that's pinned in its form is marked, and can still be dragged" {
  tab = open_issue(issue_of([chapter("A", 3), chapter("B", 5)], [newsprint(8)]))
  toggle_pin(tab, "B")
  expect pinned_titles(tab) == ["B"] and tab.texts(css(".pinned")) == ["pinned"]
  move(tab, "B", -1)
  expect lineup(tab) == ["B 1–5", "A 6–8"] and pinned_titles(tab) == ["B"]
  toggle_pin(tab, "B")
  expect pinned_titles(tab).is_empty()
}

const divider = "[role=separator][aria-label*=Lineup]"

type Width = opening | narrowest | phone

fn show_lineup(tab: BrowserTab, width: Width) {
  tab.resize(if width == :phone { 390 } else { 1440 }, 900)
  if width == :phone { tab.click(role(:tab, "Lineup")) }
  if width == :narrowest { tab.press_in(css(divider), "home") }
}

// Whether each of these lies wholly in the part of its row that shows.
fn are_in_sight(tab: BrowserTab, selector: Str) -> Bool {
  (rooms, boxes) = (tab.bounding_boxes(css(".about")), tab.bounding_boxes(css(selector)))
  boxes.all(
    box => box.width >= 10.0
      and rooms.any(
        room => room.x <= box.x + 0.5
          and box.x + box.width <= room.x + room.width + 0.5
          and room.y <= box.y + 0.5
          and box.y + box.height <= room.y + room.height + 0.5
      )
  )
}

test "a crowded row shows its pin and all of its problems" {
  set_time_limit(120s)
  items = [
    chapter("A", 2),
    pinned(Item { ..ad("Comet Cola", 2, color: 2), pictures: [1] }),
    pinned(chapter("Thunder Ronin", 19, color: 2, pictures: [1])),
  ]
  tab = open_issue(issue_of(items, [newsprint(12)]))
  width = each(Width.all)
  show_lineup(tab, width)
  expect tab.texts(css(".order-row :is(.pinned, .fault)"))
    == ["pinned", "wrong paper", "split", "pinned", "wrong paper", "split", "doesn't fit"]
  expect tab.count(css(".order-row [role=img][aria-label=split][data-tip=split]")) == 2
  expect are_in_sight(tab, ".order-row :is(.pinned, .fault)")
  if width == :opening {
    expect not tab.overflows_horizontally(css(".order-row .title"))
  }
}

// A row for each kind with each choice of pin, color and picture, first in the magazine and then
// past its end. The last page numbers have five digits, which leaves a row the least room.
fn every_row() -> Issue {
  (short, long) = ("Comet Cola", "A title that's far too long for any row of the lineup")
  var items = List<Item>()
  for (pages, title) in [(4, short), (120, long), (120, long), (120, long), (120, short)] {
    for kind in [Kind.chapter, :ad, :feature] {
      for choice in 0..8 {
        items.push(Item {
          kind,
          title,
          pages,
          is_pinned: choice % 2 == 1,
          color_pages: choice / 2 % 2,
          pictures: if choice >= 4 { [1] } else { [] },
        })
      }
    }
  }

  numbered_from(999, issue_of(items, [newsprint(48), newsprint(48)]))
}

test "at any width, every row shows all of its marks, and is as tall as one that has none" {
  set_time_limit(240s)
  tab = open_issue(every_row())
  for width in [280, 320, 390, 480, 979, 980, 1440] {
    tab.resize(width, 900)
    if width < 980 { tab.click(role(:tab, "Lineup")) }
    expect_whole_rows(tab)
  }

  expect not tab.overflows_horizontally(css(".order-row .title", text: "Comet Cola"))
  tab.press_in(css(divider), "home")
  for _ in 0..16 {
    expect_whole_rows(tab)
    tab.press("right")
  }
}

fn expect_whole_rows(tab: BrowserTab) {
  expect tab.count(css(".order-row .pinned")) == 40 and tab.count(css(".order-row .fault")) == 216
  expect are_in_sight(tab, ".order-row :is(.pinned, .fault)")
  for kind in ["chapter", "ad", "feature"] {
    rows = tab.bounding_boxes(css(".order > li:has([data-kind={kind}])"))
    expect rows.all(row => (row.height - rows[0].height).abs() < 0.01)
  }
}
