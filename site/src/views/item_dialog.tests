import test_tabs { BrowserTab, css, open_tab, wait }
import ../rules/helpers { ad, chapter, chapter_and_ad, issue_of, newsprint, pinned, titles }
import ../rules/issue { Issue }
import ../steps {
  lineup, on_page, open_issue, save_in_another_tab, saved_issue, toggle_pin, totals, verdict,
}

with test_tabs

fn start_adding(tab: BrowserTab, kind: Str) {
  tab.click("Add")
  tab.click(kind)
}

fn mistakes(tab: BrowserTab) -> List<Text> { tab.texts(css("dialog .alert")) }

test "a chapter is added in the chosen place, with its color and its picture" {
  tab = open_issue(chapter_and_ad())
  start_adding(tab, "Chapter")
  tab.type("Title", "B")
  tab.type("Page count", "4")
  tab.type("Color pages", "1")
  tab.click("2–3")
  tab.type("Place", "After A")
  tab.click("Save")
  expect lineup(tab) == ["A 1–5", "B 6–9", "Soda 10"]
  expect on_page(tab, 6) == "B, page 1, wrong paper"
    and on_page(tab, 7) == "B, page 2, split picture"
}

test "a form that's refused or canceled changes nothing, and isn't remembered" {
  tab = open_issue(chapter_and_ad())
  start_adding(tab, "Chapter")
  tab.type("Page count", "7")
  tab.click("Save")
  expect mistakes(tab) == ["Give it a title."]
  tab.press("escape")
  expect tab.is_disabled("Undo")
  start_adding(tab, "Advertisement")
  expect tab.value("Page count") == "1" and mistakes(tab).is_empty()
}

test "a chapter can't be shortened through its picture" {
  tab = open_issue(chapter_and_ad())
  tab.click("Edit A")
  tab.type("Page count", "4")
  tab.click("Save")
  expect mistakes(tab) == ["A picture runs past page 4. Turn it off, or add pages."]
  tab.click("4–5")
  tab.click("Save")
  expect lineup(tab) == ["A 1–4", "Soda 5"]
}

test "a count that's out of range is told its range, and blank color pages are none" {
  tab = open_issue(issue_of([chapter("A", 19, color: 2)], [newsprint(20)]))
  expect verdict(tab) == "1 problem"
  tab.click("Edit A")
  tab.type("Page count", "121")
  tab.click("Save")
  expect mistakes(tab) == ["The page count has to be a whole number from 1 to 120."]
  tab.type("Page count", "19")
  tab.type("Color pages", "20")
  tab.click("Save")
  expect mistakes(tab) == ["Color pages has to be a whole number from 0 to 19."]
  tab.type("Color pages", "")
  tab.click("Save")
  expect not tab.is_visible("Save") and verdict(tab) == "1 page still empty"
}

test "a late chapter's pages can be held open, or removed" {
  tab = open_issue(chapter_and_ad())
  tab.click("Edit A")
  tab.type("Kind", "Empty pages")
  tab.click("Save")
  expect on_page(tab, 1) == "Empty" and totals(tab) == "12 pages printed: 1 filled, 11 empty"
  tab.click("Edit A")
  tab.click("Remove")
  expect lineup(tab) == ["Soda 1"]
}

test "before a chapter becomes empty pages, the form says what will be dropped" {
  tab = open_tab("/")
  tab.click("Edit Thunder Ronin")
  expect mistakes(tab).is_empty()
  tab.type("Kind", "Empty pages")
  expect mistakes(tab) == ["Its author, color and pictures will be dropped."]
  tab.type("Kind", "Chapter")
  expect mistakes(tab).is_empty() and tab.value("Author") == "Aoi Kurosawa"
  tab.click("Cancel")

  tab.click("Edit G-Pen Ink")
  tab.type("Kind", "Empty pages")
  expect mistakes(tab).is_empty()
}

test "before a chapter becomes a feature or an advertisement, the form says that its author goes" {
  tab = open_tab("/")
  tab.click("Edit Thunder Ronin")
  for kind in ["Feature", "Advertisement"] {
    tab.type("Kind", kind)
    expect mistakes(tab) == ["Its author will be dropped."]
  }

  tab.type("Kind", "Chapter")
  expect mistakes(tab).is_empty()
  tab.click("Save")
  tab.click("Edit Thunder Ronin")
  expect tab.value("Author") == "Aoi Kurosawa"
  tab.click("Cancel")

  tab.click("Edit G-Pen Ink")
  tab.type("Kind", "Feature")
  expect mistakes(tab).is_empty()
}

test "the form names a pin that the chosen kind can't have" {
  tab = open_tab("/")
  toggle_pin(tab, "Thunder Ronin")
  tab.click("Edit Thunder Ronin")
  for (kind, warning) in [
    ("Feature", "Its author and pin will be dropped."),
    ("Advertisement", "Its author will be dropped."),
    ("Empty pages", "Its author, color, pictures and pin will be dropped."),
  ] {
    tab.type("Kind", kind)
    expect mistakes(tab) == [warning]
  }
}

test "a lineup that's too long adds no pages, and says what doesn't fit" {
  tab = open_issue(chapter_and_ad())
  tab.click("Edit A")
  tab.type("Page count", "12")
  tab.click("Save")
  expect verdict(tab) == "1 problem" and tab.count(css(".page")) == 12
  expect tab.texts(css("#too-long strong")) == ["1 page too long."]
  expect tab.texts(css(".order-row:has(.fault) .title")) == ["Soda"]
}

test "a form doesn't overwrite what another tab did while it was open" {
  first = open_issue(chapter_and_ad())
  second = open_tab("/")
  first.click("Edit A")
  second.click("Edit A")
  second.type("Page count", "7")
  second.click("Save")
  wait(1s)
  first.click("Save")
  expect mistakes(first) == ["Another tab has changed or removed this. Cancel, and look again."]
  expect lineup(second) == ["A 1–7", "Soda 8"]
}

test "a full issue says why it takes no more" {
  tab = open_issue(issue_of(List.filled(150, ad("Soda")), []))
  start_adding(tab, "Empty pages")
  tab.click("Save")
  expect mistakes(tab) == ["An issue can have at most 150 items."]
}

test "an advertisement that's unpinned in its form can be proposed again" {
  tab = open_issue(issue_of([chapter("A", 2, pictures: [1]), pinned(ad("Soda"))], [newsprint(4)]))
  expect not tab.is_visible("Move the ads")
  toggle_pin(tab, "Soda")
  expect tab.is_visible("Move the ads")
}

test "Remove doesn't take out another tab's item that has the same id" {
  tab = open_issue(chapter_and_ad())
  tab.click("Edit A")
  save_in_another_tab(tab, issue_of([chapter("Theirs", 3)], [newsprint(12)]))
  tab.click("Remove")
  expect lineup(open_tab("/")) == ["Theirs 1–3"]
}

test "a new item follows the one that was chosen, even if another tab has moved that" {
  tab = open_issue(chapter_and_ad())
  start_adding(tab, "Empty pages")
  tab.type("Place", "After A")
  var theirs = chapter_and_ad()
  theirs.move_item(1, 1)
  save_in_another_tab(tab, theirs)
  tab.click("Save")
  expect lineup(tab) == ["Soda 1", "A 2–6", "Held open 7"]
}

type OtherEdit = move_it | change_it | remove_it | replace_it | add_before_it

// The chapter and the advertisement, after something has been done to A, whose id is 1.
fn after(other_edit: OtherEdit) -> Issue {
  var issue = chapter_and_ad()
  match other_edit {
    :move_it => issue.move_item(1, 1)
    :change_it => issue.update_item(Item { ..chapter("A", 7), id: 1 })
    :remove_it => issue.remove_item(1)
    :replace_it => issue.update_item(Item { ..chapter("B", 2), id: 1 })
    :add_before_it => { issue.add_item(chapter("B", 2), 0) }
  }

  issue
}

test "whatever another tab does, a form acts on the item that it named, or says that it can't" {
  set_time_limit(120s)
  (theirs, wanted) = (after(each(OtherEdit.all)), each("follow", "retitle", "remove"))
  tab = open_issue(chapter_and_ad())
  if wanted == "follow" {
    start_adding(tab, "Empty pages")
    tab.type("Place", "After A")
  } else {
    tab.click("Edit A")
  }

  tab.type("Title", "N")
  save_in_another_tab(tab, theirs)
  tab.click(if wanted == "remove" { "Remove" } else { "Save" })

  saved = saved_issue(tab)
  if theirs.items.has(chapter_and_ad().items[0]) {
    in_its_place = match wanted {
      "follow" => "A N "
      "retitle" => "N "
      else => ""
    }

    expect "{titles(saved)} " == "{titles(theirs)} ".replace("A ", in_its_place)
  } else {
    expect saved == theirs and tab.has_text(css("dialog .alert"), "Another tab has changed")
  }
}
