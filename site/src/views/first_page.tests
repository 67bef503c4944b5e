import test_tabs { BrowserTab, css, open_tab, role, wait }
import ../rules/helpers { numbered_from, one_swap_issue }
import ../saved_formats { before_first_page_number }
import ../steps {
  choose_file, download, enter_first_page, lineup, load_sample, open_issue, save_in_another_tab,
  save_text_in_another_tab, start_new_issue,
}

with test_tabs

const field = "First page number"
const message = "The first page number has to be a whole number from 1 to 999."
const from_1: List<Text> = ["A 1–4", "B 5–8", "C 9–12"]
const from_3: List<Text> = ["A 3–6", "B 7–10", "C 11–14"]

fn open_bundles() -> BrowserTab {
  tab = open_issue(one_swap_issue())
  tab.click(role(:tab, "Bundles"))
  tab
}

test "anything but a whole number from 1 to 999 gets the message, and changes nothing" {
  tab = open_bundles()
  for typed in ["0", "1000", "2.5", "three", ""] {
    tab.type(field, typed)
    expect not tab.is_visible(message)
    tab.press("enter")
    expect tab.is_visible(message) and tab.value(field) == "1"
    expect lineup(tab) == from_1 and tab.is_disabled("Undo")
  }

  enter_first_page(tab, "３")
  expect lineup(tab) == from_3 and tab.value(field) == "3" and not tab.is_visible(message)
}

test "a number is taken on leaving the field, and not while it's being typed" {
  tab = open_bundles()
  tab.type(field, "3")
  expect lineup(tab) == from_1
  if each(true, false) { tab.press("tab") } else { tab.click(role(:tab, "Contents")) }
  expect lineup(tab) == from_3
}

test "the message is seen even if the field is left for another tab" {
  tab = open_bundles()
  tab.type(field, "1000")
  tab.click(role(:tab, "Pages"))
  expect tab.is_visible(message) and lineup(tab) == from_1
  wait(6s)
  expect not tab.is_visible(message)
}

test "the number that it already has clears the message, and isn't a step" {
  tab = open_bundles()
  enter_first_page(tab, "0")
  enter_first_page(tab, each("1", "001"))
  expect not tab.is_visible(message) and tab.value(field) == "1" and tab.is_disabled("Undo")
}

test "the field follows Undo and another tab, and either clears the message" {
  tab = open_bundles()
  enter_first_page(tab, "3")
  enter_first_page(tab, "0")
  tab.click("Undo")
  expect tab.value(field) == "1" and not tab.is_visible(message)
  enter_first_page(tab, "0")
  save_in_another_tab(tab, numbered_from(7, one_swap_issue()))
  expect tab.value(field) == "7" and not tab.is_visible(message)
}

fn number_in(tab: BrowserTab) -> Text {
  tab.click(role(:tab, "Bundles"))
  tab.value(field)
}

test "an older issue opens whole and numbered from 1, and keeps a new number" {
  set_time_limit(120s)
  tab = open_tab("/")
  if each(true, false) {
    save_text_in_another_tab(tab, before_first_page_number)
    tab.reload()
  } else {
    choose_file(tab, before_first_page_number)
  }

  expect lineup(tab) == from_1 and number_in(tab) == "1"
  expect download(tab).utf8()
    == before_first_page_number.replace(`"reach":2`, `"reach":2,"first_page_number":1`)
  enter_first_page(tab, "3")
  tab.reload()
  (file, other) = (download(tab), open_tab("/", browser: "other"))
  choose_file(other, file)
  expect [tab, open_tab("/"), other].all(one => lineup(one) == from_3 and number_in(one) == "3")

  choose_file(tab, file.replace(`"first_page_number":3`, `"first_page_number":0`))
  expect tab.is_visible("That file isn't an issue that this page can read.")
    and download(tab) == file

  start_new_issue(tab)
  expect lineup(tab).is_empty() and number_in(tab) == "3"
  load_sample(tab)
  expect lineup(tab).has("Thunder Ronin 5–29") and number_in(tab) == "1"
}
