import random
import test_tabs { BrowserTab, css, open_blank_tab, open_tab, role, wait }
import ./rules/helpers { chapter, issue_of, newsprint }
import ./steps { open_issue, rename, verdict }

with test_tabs

const download = "Download the unreadable issue"
const damaged = `{"name":"No. 12","items":[`

fn last_download(tab: BrowserTab) -> Text? { (try tab.downloads().last()).body.utf8() }

// What the warning's button downloads, or none if there's no such button.
fn from_warning(tab: BrowserTab) -> Text? {
  button = css("header .alert button", text: download)
  if not tab.is_visible(button) { return none }

  tab.click(button)
  last_download(tab)
}

// What the Issue menu's entry downloads, or none if there's no such entry.
fn from_menu(tab: BrowserTab) -> Text? {
  tab.click("Issue menu")
  if not tab.is_visible(role(:menuitem, download)) {
    tab.press("escape")
    return none
  }

  tab.click(role(:menuitem, download))
  last_download(tab)
}

test "an unreadable issue can be downloaded from its warning, and later from the menu" {
  tab = open_blank_tab()
  tab.store(:local, "issue", damaged)
  tab.visit("/")
  expect tab.value("Issue name") == "Weekly Comet No. 7" and verdict(tab) == "4 problems"
  expect from_warning(tab) == damaged
  rename(tab, "No. 13")
  tab.reload()
  expect tab.count(css("header .alert")) == 0 and from_menu(tab) == damaged
}

test "a browser that never had an unreadable issue offers none" {
  tab = open_tab("/")
  rename(tab, "No. 13")
  expect from_warning(tab) is none and from_menu(tab) is none
}

fn open_small_issue() -> BrowserTab { open_issue(issue_of([chapter("A", 3)], [newsprint(4)])) }

fn damage(tab: BrowserTab, text: Str, is_heard: Bool = true) {
  tab.store(:local, "issue", text, is_heard: is_heard)
  wait(1s)
}

const unreadable_texts: List<Text> = ["", "\{\"name\":\"週刊", "\u{feff} [\r\n\t]\n"]

type Event = damage | unheard_damage | change | reload

test "whatever happens, the page gives exactly the latest text that it couldn't read" {
  set_time_limit(120s)
  tab = open_small_issue()
  var rng = random.new(u64(each(0..4))), latest: Text? = none, is_damaged = false
  for at in 0..20 {
    text = unreadable_texts[rng.below(unreadable_texts.size)]
    match Event.all[rng.below(Event.all.size)] {
      :damage => {
        damage(tab, text)
        (latest, is_damaged) = (text, true)
      }
      // The tab may be out of date, and refuse the first change.
      :unheard_damage => {
        damage(tab, text, is_heard: false)
        rename(tab, "Perhaps {at}")
        rename(tab, "No. {at}")
        (latest, is_damaged) = (text, false)
      }
      :change => {
        rename(tab, "No. {at}")
        is_damaged = false
      }
      :reload => tab.reload()
    }

    expect from_menu(tab) == latest
    expect from_warning(tab) == if is_damaged { latest } else { none }
  }
}

test "the latest is given even if it's the eleventh, or is the same as an earlier one" {
  set_time_limit(120s)
  tab = open_small_issue()
  for number in List.filled_by(11, at => at + 1) + [1] {
    damage(tab, "[{number}")
    rename(tab, "No. {number}")
    expect from_menu(tab) == "[{number}"
  }
}

test "with the storage full, an edit doesn't cost the unreadable issue" {
  tab = open_small_issue()
  damage(tab, damaged)
  tab.set_storage_full(true)
  rename(tab, "No room")
  expect from_menu(tab) == damaged
  tab.reload()
  expect from_warning(tab) == damaged
}
