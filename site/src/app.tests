import test_tabs { css, open_tab, role }
import ./rules/helpers { ad, chapter, color_paper, issue_of, largest_issue, newsprint }
import ./steps { on_page, open_issue, open_one_chapter, saved_text, verdict }

with test_tabs

test "the plan shows every printed page once, and marks the spare ones empty" {
  tab = open_tab("/")
  expect tab.texts(css(".folio")) == List.filled_by(408, index => "{index + 1}")
  expect tab.is_visible(role(:button, "Page 5: Thunder Ronin, page 1"))
  expect tab.is_visible(role(:button, "Page 57: Last Serve!, page 8, split picture"))
  expect tab.is_visible(role(:button, "Page 241: Paper Crane War, page 3, wrong paper"))
  expect tab.is_visible(role(:button, "Page 408: Contents & Next Week, page 4"))
  tab.click("Edit Contents & Next Week")
  tab.type("Page count", "2")
  tab.click("Save")
  expect tab.is_visible(role(:button, "Page 406: Contents & Next Week, page 2"))
  expect tab.is_visible(role(:button, "Page 407: Empty"))
}

test "the example in README.md runs as shown" {
  set_time_limit(120s)
  tab = open_tab("/")
  expect verdict(tab) == "4 problems" and tab.is_visible("Move 2 ads to fix everything")
  expect tab.texts(css(".move > *")) == [
    "Melon Bread Co.",
    "From page 127 to 50, after Ghost Line Express",
    "Pocket Dictionary",
    "From page 237 to 261, after Paper Crane War",
  ]
  tab.click("Preview")
  expect on_page(tab, 50) == "Melon Bread Co., page 1" and verdict(tab) == "4 problems"
  tab.click("Move the ads")
  expect verdict(tab) == "No problems" and tab.texts(css(".stamp")) == ["Passed"]
  tab.click("See the contents")
  tab.click("Copy as text")
  copied = tab.copied() else panic("nothing was copied")
  expect copied.lines().size == 1 + 25
  expect copied.lines()[..5] == [
    "Weekly Comet No. 7",
    "1\tNew Year Prize Draw\t\tColor",
    "5\tThunder Ronin\tAoi Kurosawa\tColor",
    "31\tGhost Line Express\tRen Hayami",
    "51\tLast Serve!\tMika Tachibana",
  ]
}

test "the pages run from right to left, and a picture's halves touch" {
  tab = open_tab("/")
  first = tab.bounding_box(role(:button, "Page 2: Star Forge VII, page 1"))
  second = tab.bounding_box(role(:button, "Page 3: Star Forge VII, page 2"))
  overleaf = tab.bounding_box(role(:button, "Page 4: Ramune Fizz, page 1"))
  expect (first.x - (second.x + second.width)).abs() < 1.0
  expect second.x - (overleaf.x + overleaf.width) > 4.0
}

test "on a phone the side panes become tabs" {
  tab = open_tab("/")
  tab.resize(390, 800)
  expect tab.texts(css("[role=tab] .count")) == ["4"]
  expect not tab.overflows_horizontally(css("html"))
  tab.click(role(:tab, "Lineup"))
  expect tab.count(css(".order-row")) == 41 and tab.count(css(".page")) == 0
  tab.resize(1200, 800)
  expect tab.count(css(".order-row")) == 41 and tab.count(css(".page")) == 408
}

test "the largest issue is drawn whole, and gets a proposal that admits it may not be the best" {
  set_time_limit(120s)
  tab = open_issue(largest_issue())
  expect tab.count(css(".page")) == 2560
  expect tab.has_text(css(".advice"), "a better one may exist")
  before = tab.count(css(".problem"))
  tab.click("Move the ads")
  expect tab.count(css(".problem")) < before
}

test "the largest issue with color gets a hint" {
  set_time_limit(120s)
  tab = open_issue(largest_issue(has_color: true))
  expect verdict(tab) == "49 problems"
  expect tab.texts(css("#hint")) == [
    "Ads alone leave C30 on newsprint. If it went after A21, all but 10 problems could be fixed.",
  ]
}

test "nothing that a person does at random breaks the page" {
  set_time_limit(120s)
  items = [ad("Soda"), chapter("A", 5, pictures: [2]), chapter("B", 6, color: 2), ad("Gum")]
  tab = open_issue(issue_of(items, [color_paper(4), newsprint(12)]))
  tab.run_random_steps(150)
}

test "the browser asks before a reload loses changes that couldn't be saved" {
  tab = open_one_chapter()
  tab.set_storage_full(true)
  tab.click(role(:tab, "Bundles"))
  tab.click("Add color paper")
  tab.reload()
  expect tab.browser_messages() == ["Leave site?"]
}

type Work = name | first_page | new_item | title | picture
type Ending = unfinished | saved | storage_full

test "whatever the work, the browser asks before a reload just when it would be lost" {
  set_time_limit(120s)
  (work, ending) = (each(Work.all), each(Ending.all))
  tab = open_one_chapter()
  before = saved_text(tab)
  match work {
    :name => tab.type("Issue name", "No. 8")
    :first_page => {
      tab.click(role(:tab, "Bundles"))
      tab.type("First page number", "3")
    }
    :new_item => {
      tab.click("Add")
      tab.click("Advertisement")
      tab.type("Title", "Soda")
    }
    :title => {
      tab.click("Edit A")
      tab.type("Title", "B")
    }
    :picture => {
      tab.click("Edit A")
      tab.click("2–3")
    }
  }

  tab.set_storage_full(ending == :storage_full)
  field = match work {
    :name => "Issue name"
    :first_page => "First page number"
    else => "Title"
  }

  if ending != :unfinished { tab.press_in(field, "enter") }

  tab.reload()
  is_lost = saved_text(tab) == before
  expect is_lost == (ending != :saved)
  expect tab.browser_messages().has("Leave site?") == is_lost
}

test "it doesn't ask about a form that's untouched or canceled, or a name that's as it was" {
  tab = open_one_chapter()
  tab.click("Edit A")
  tab.reload()
  tab.click("Edit A")
  tab.type("Title", "B")
  tab.click("Cancel")
  tab.type("Issue name", "Test Weekly")
  tab.reload()
  expect tab.browser_messages().is_empty()
}
