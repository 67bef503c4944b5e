import test_tabs { BrowserTab, css, open_blank_tab, open_tab, role }
import ./steps { rename, verdict }

with test_tabs

const download = "Download the unreadable issue"
const damaged = `{"name":"No. 12","items":[`

fn last_download(tab: BrowserTab) -> Text? { (try tab.downloads().last()).body.utf8() }

// What the warning's button downloads, or none if there's no such button.
fn from_warning(tab: BrowserTab) -> Text? {
  button = css("header .alert button", text: download)
  if not tab.is_visible(button) { return none }

  tab.click(button)
  last_download(tab)
}

// What the Issue menu's entry downloads, or none if there's no such entry.
fn from_menu(tab: BrowserTab) -> Text? {
  tab.click("Issue menu")
  if not tab.is_visible(role(:menuitem, download)) {
    tab.press("escape")
    return none
  }

  tab.click(role(:menuitem, download))
  last_download(tab)
}

test "an unreadable issue can be downloaded from its warning, and later from the menu" {
  tab = open_blank_tab()
  tab.store(:local, "issue", damaged)
  tab.visit("/")
  expect tab.value("Issue name") == "Weekly Comet No. 7" and verdict(tab) == "4 problems"
  expect from_warning(tab) == damaged
  rename(tab, "No. 13")
  tab.reload()
  expect tab.count(css("header .alert")) == 0 and from_menu(tab) == damaged
}

test "a browser that never had an unreadable issue offers none" {
  tab = open_tab("/")
  rename(tab, "No. 13")
  expect from_warning(tab) is none and from_menu(tab) is none
}
