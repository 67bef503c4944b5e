import json
import test_tabs { BrowserTab, css, open_tab, wait }
import ./rules/drawn { reshuffled_weekly }
import ./rules/helpers {
  ad, chapter, color_paper, exchanged_sample, issue_of, newsprint, one_swap_issue,
}
import ./saved_formats { before_swaps }
import ./steps {
  choose_file, download, enter_first_page, find_swaps, lineup, on_page, open_issue, pinned_titles,
  rename, save_in_another_tab, save_text_in_another_tab, saved_issue, saved_text, start_new_issue,
  swap_status, toggle_pin, verdict,
}

with test_tabs

const ask = "Find chapter swaps"
const unasked = "Swapping chapters that are near each other may fix more."

fn rows(tab: BrowserTab) -> List<Text> { tab.texts(css(".swaps .move > *")) }

// The proposal mends B's picture, but only a swap brings C to color paper.
fn mixed_issue() -> Issue {
  items = [chapter("A", 2), chapter("B", 2, pictures: [1]), ad("X"), chapter("C", 3, color: 2)]
  issue_of(items, [color_paper(4), newsprint(4)])
}

test "a plan is found and listed, and applying it is one step to undo" {
  tab = open_issue(one_swap_issue())
  expect swap_status(tab) == unasked
  tab.click(ask)
  expect swap_status(tab) == "Searching for swaps…" and rows(tab).is_empty()
  wait(1s)
  expect swap_status(tab) == "Swap 1 pair to fix everything"
  expect rows(tab)
    == ["B", "From page 5 to 9, swapped with C", "C", "From page 9 to 5, swapped with B"]
  expect not tab.has_text(css(".swaps"), "Still wrong")
    and not tab.has_text(css(".swaps"), "a better plan may exist")
  tab.click("Swap and move")
  expect lineup(tab) == ["A 1–4", "C 5–8", "B 9–12"] and tab.texts(css(".stamp")) == ["Passed"]
  tab.click("Undo")
  expect lineup(tab) == ["A 1–4", "B 5–8", "C 9–12"] and tab.is_disabled("Undo")
  expect swap_status(tab) == unasked
}

test "a plan lists its advertisements too, and they land where it says" {
  items = [chapter("A", 4, color: 1), ad("X"), chapter("B", 6, pictures: [1]), chapter("C", 5)]
  tab = open_issue(issue_of(items, [newsprint(4), color_paper(4), newsprint(8)]))
  expect find_swaps(tab) == "Swap 1 pair and move 1 ad to fix everything"
  expect rows(tab) == [
    "A", "From page 1 to 8, swapped with B",
    "B", "From page 6 to 2, swapped with A",
    "X", "From page 5 to 1, at the front",
  ]
  tab.click("Swap and move")
  expect lineup(tab) == ["X 1", "B 2–7", "A 8–11", "C 12–16"]
}

test "the ads-only proposal stays available beside a plan" {
  tab = open_issue(mixed_issue())
  expect find_swaps(tab) == "Swap 1 pair and move 1 ad to fix everything"
  expect tab.is_visible("Move 1 ad to fix 1 of 2")
  tab.click("Move the ads")
  expect verdict(tab) == "1 problem" and swap_status(tab) == unasked
}

test "two swaps are listed pair by pair, and a shorter reach rules them out" {
  items = [chapter("A", 4, color: 2), chapter("B", 4), chapter("C", 3), chapter("D", 5)]
  tab = open_issue(issue_of(items, [newsprint(8), color_paper(4), newsprint(4)]))
  expect find_swaps(tab) == "Swap 2 pairs to fix everything"
  expect tab.texts(css(".swaps strong")) == ["A", "C", "B", "D"]
  tab.type("Reach", "1")
  expect find_swaps(tab) == "No helpful swaps found" and not tab.is_visible("Swap and move")
}

test "a plan that fixes only some problems names what's left" {
  items = one_swap_issue().items + [chapter("D", 2, pictures: [1]), chapter("E", 2, color: 1)]
  tab = open_issue(issue_of(items, [newsprint(8), color_paper(4), newsprint(4)]))
  expect find_swaps(tab) == "Swap 1 pair to fix 1 of 3"
  expect tab.texts(css("#swaps-unfixed")) == ["Still wrong afterward: D, E."]
}

test "a search that's cut short says that a better plan may exist" {
  set_time_limit(120s)
  tab = open_issue(reshuffled_weekly(2, more_ads: 12, reach: 5))
  expect find_swaps(tab).starts_with("Swap 1 pair")
  expect tab.has_text(css(".swaps"), "a better plan may exist")
}

test "the sample isn't offered swaps until two chapters have been exchanged" {
  set_time_limit(120s)
  expect not open_tab("/", browser: "other").is_visible(ask)
  tab = open_issue(exchanged_sample())
  expect verdict(tab) == "6 problems" and tab.has_text(css("#advice-title"), "to fix 3 of 6")
  expect find_swaps(tab).ends_with("to fix everything")
  expect tab.texts(css(".swaps li:nth-child(-n+2) strong")) == ["Mr. Onigiri", "Detective Tanuki"]
  expect swap_status(tab).starts_with("Swap 1 pair and move")
  tab.click("Swap and move")
  expect tab.texts(css(".stamp")) == ["Passed"]
}

test "a preview shows one offer at a time, and Keep it applies that one" {
  tab = open_issue(mixed_issue())
  _ = find_swaps(tab)
  tab.click("Preview")
  expect on_page(tab, 3) == "X, page 1" and tab.texts(css("#page-3 .move-number")) == ["1"]
  tab.click("Preview the swaps")
  expect on_page(tab, 3) == "C, page 1" and verdict(tab) == "2 problems" and tab.is_disabled("Undo")
  expect [6, 3, 8].flat_map(page => tab.texts(css("#page-{page} .of-swaps"))) == ["1", "2", "3"]
  expect tab.count(css(".advice [aria-pressed=true]")) == 1
  tab.click(css(".swaps .move", showing: "From page 6 to 3"))
  expect tab.texts(css(".page.lit .folio")) == ["3", "4", "5"]
  tab.click("End preview")
  expect on_page(tab, 3) == "B, page 1, split picture"
  tab.click("Preview the swaps")
  tab.click("Keep it")
  expect lineup(tab) == ["A 1–2", "C 3–5", "B 6–7", "X 8"] and not tab.is_visible("Keep it")
}

test "a swapped chapter's badge is clear of its title and its page number" {
  tab = open_issue(one_swap_issue())
  _ = find_swaps(tab)
  tab.click("Preview the swaps")
  tab.resize(each(390, 1300), 800)
  for (title, number) in [("C", 5), ("B", 9)] {
    label = tab.bounding_box(css(".item-run bdi", text: title))
    badge = tab.bounding_box(css("#page-{number} .move-number"))
    folio = tab.bounding_box(css("#page-{number} .folio"))

    // The badge has an outline of two pixels. On a phone, B's title is in the next row.
    for words in [label, folio] {
      expect words.y + words.height <= badge.y - 2.0 or badge.y + badge.height + 2.0 <= words.y
    }
  }
}

test "a preview of swaps ends with its plan" {
  tab = open_issue(one_swap_issue())
  _ = find_swaps(tab)
  tab.click("Preview the swaps")
  expect tab.is_visible("Keep it")
  if each(true, false) { tab.click(ask) } else { tab.type("Reach", "2") }
  expect not tab.is_visible("Keep it") and on_page(tab, 5) == "B, page 1, wrong paper"
}

test "pinning a chapter from the list searches again, until no plan is left" {
  tab = open_issue(one_swap_issue())
  _ = find_swaps(tab)
  tab.click("Pin C")
  expect swap_status(tab) == "Searching for swaps…" and pinned_titles(tab) == ["C"]
  wait(1s)
  expect swap_status(tab) == "No helpful swaps found"
  toggle_pin(tab, "C")
  expect swap_status(tab) == unasked and find_swaps(tab) == "Swap 1 pair to fix everything"
}

test "pinning a chapter or an advertisement from the list can bring another plan" {
  tab = open_issue(mixed_issue())
  _ = find_swaps(tab)
  tab.click(css(".swaps [aria-label='Pin {each("B", "X")}']"))
  wait(1s)
  expect swap_status(tab) == "Swap 1 pair to fix everything"
  tab.click("Swap and move")
  expect lineup(tab) == ["C 1–3", "B 4–5", "X 6", "A 7–8"]
}

type Change = title | name | reach | first_page | pin | other_tab

test "any change ends a search and removes its plan, and undoing it brings neither back" {
  set_time_limit(120s)
  (change, has_answered) = (each(Change.all), each(true, false))
  tab = open_issue(one_swap_issue())
  tab.click(ask)
  if has_answered { wait(1s) }
  match change {
    :title => {
      tab.click("Edit A")
      tab.type("Title", "Z")
      tab.click("Save")
    }
    :name => rename(tab, "No. 8")
    :reach => tab.type("Reach", "5")
    :first_page => enter_first_page(tab, "5")
    :pin => toggle_pin(tab, "A")
    :other_tab => save_in_another_tab(tab, mixed_issue())
  }

  wait(1s)
  expect swap_status(tab) == unasked and not tab.is_visible("Swap and move")
  if change == :other_tab { save_in_another_tab(tab, one_swap_issue()) } else { tab.click("Undo") }

  wait(1s)
  expect swap_status(tab) == unasked and find_swaps(tab) == "Swap 1 pair to fix everything"
}

test "a tab that missed another's save doesn't apply its plan, a pin or its reach over that" {
  set_time_limit(120s)
  tab = open_issue(one_swap_issue())
  _ = find_swaps(tab)
  save_in_another_tab(tab, mixed_issue(), is_heard: false)
  control = each("Swap and move", "Pin B", "Reach")
  if control == "Reach" { tab.type(control, "5") } else { tab.click(control) }
  expect saved_text(tab) == json.encode(mixed_issue())
    and tab.has_text(css("body"), "Another tab has changed")
  expect swap_status(tab) == unasked and tab.value("Reach") == "3"
}

test "the reach is from 1 to 5, can be undone, and carries over to a new issue" {
  tab = open_issue(one_swap_issue())
  expect tab.texts(css(".swaps option")) == ["1", "2", "3", "4", "5"]
  tab.type("Reach", "2")
  tab.click("Undo")
  expect tab.value("Reach") == "3"
  tab.click("Redo")
  start_new_issue(tab)
  saved = saved_issue(tab)
  expect saved.items.is_empty() and saved.reach == 2
}

test "an issue from before swaps opens with a reach of 3, and keeps a new reach and a pin" {
  set_time_limit(120s)
  tab = open_tab("/")
  if each(true, false) {
    save_text_in_another_tab(tab, before_swaps)
    tab.reload()
  } else {
    choose_file(tab, before_swaps)
  }

  expect download(tab).utf8() == before_swaps.replace("}]}", `}],"reach":3,"first_page_number":1}`)
  expect tab.value("Reach") == "3" and pinned_titles(tab).is_empty()
  tab.type("Reach", "5")
  toggle_pin(tab, "A")
  tab.reload()
  other = open_tab("/", browser: "other")
  choose_file(other, download(tab))
  expect [tab, other].all(one => one.value("Reach") == "5" and pinned_titles(one) == ["A"])

  expect tab.is_visible(ask)
  tab.click("Edit C")
  tab.type("Page count", "5")
  tab.click("Save")
  expect not tab.is_visible(ask)
}
