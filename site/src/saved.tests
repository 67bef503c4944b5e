import random
import test_tabs { BrowserTab, css, open_blank_tab, open_tab, role, wait }
import ./saved_formats { before_crash_safety }
import ./steps {
  download, lineup, load_sample, open_after_upgrade, open_one_chapter, rename,
  save_text_in_another_tab, totals, verdict,
}

with test_tabs

const rescue = "Download the unreadable issue"
const damaged = `{"name":"No. 12","items":[`

fn last_download(tab: BrowserTab) -> Text? { (try tab.downloads().last()).body.utf8() }

// What the warning's button downloads, or none if there's no such button.
fn from_warning(tab: BrowserTab) -> Text? {
  button = css("header .alert button", text: rescue)
  if not tab.is_visible(button) { return none }

  tab.click(button)
  last_download(tab)
}

// What the Issue menu's entry downloads, or none if there's no such entry.
fn from_menu(tab: BrowserTab) -> Text? {
  tab.click("Issue menu")
  if not tab.is_visible(role(:menuitem, rescue)) {
    tab.press("escape")
    return none
  }

  tab.click(role(:menuitem, rescue))
  last_download(tab)
}

test "an unreadable issue can be downloaded from its warning, and later from the menu" {
  tab = open_after_upgrade(damaged)
  expect tab.value("Issue name") == "Weekly Comet No. 7" and verdict(tab) == "4 problems"
  expect from_warning(tab) == damaged
  rename(tab, "No. 13")
  tab.reload()
  expect tab.count(css("header .alert")) == 0 and from_menu(tab) == damaged
}

test "a browser that never had an unreadable issue offers none" {
  tab = open_tab("/")
  rename(tab, "No. 13")
  expect from_warning(tab) is none and from_menu(tab) is none
}

const unreadable_texts: List<Text> = ["", "\{\"name\":\"週刊", "\u{feff} [\r\n\t]\n"]

type Event = damage | unheard_damage | change | reload

test "whatever happens, the page gives exactly the latest text that it couldn't read" {
  set_time_limit(120s)
  tab = open_one_chapter()
  var rng = random.new(u64(each(0..4))), latest: Text? = none, is_damaged = false
  for at in 0..20 {
    text = unreadable_texts[rng.below(unreadable_texts.size)]
    match Event.all[rng.below(Event.all.size)] {
      :damage => {
        save_text_in_another_tab(tab, text)
        (latest, is_damaged) = (text, true)
      }
      // The tab may be out of date, and refuse the first change.
      :unheard_damage => {
        save_text_in_another_tab(tab, text, is_heard: false)
        rename(tab, "Perhaps {at}")
        rename(tab, "No. {at}")
        (latest, is_damaged) = (text, false)
      }
      :change => {
        rename(tab, "No. {at}")
        is_damaged = false
      }
      :reload => tab.reload()
    }

    expect from_menu(tab) == latest
    expect from_warning(tab) == if is_damaged { latest } else { none }
  }
}

test "the latest is given even if it's the eleventh, or is the same as an earlier one" {
  set_time_limit(120s)
  tab = open_one_chapter()
  for number in List.filled_by(11, at => at + 1) + [1] {
    save_text_in_another_tab(tab, "[{number}")
    rename(tab, "No. {number}")
    expect from_menu(tab) == "[{number}"
  }
}

test "with the storage full, an edit doesn't cost the unreadable issue" {
  tab = open_one_chapter()
  save_text_in_another_tab(tab, damaged)
  tab.set_storage_full(true)
  rename(tab, "No room")
  expect from_menu(tab) == damaged
  tab.reload()
  expect from_warning(tab) == damaged
}

test "an earlier version's issue opens unchanged, and doesn't come back over later work" {
  tab = open_after_upgrade(before_crash_safety)
  expect tab.value("Issue name") == "No. 12" and tab.count(css("header .alert")) == 0
  expect lineup(tab) == ["A 1–7", "X 8"] and totals(tab) == "8 pages printed: 8 filled, 0 empty"
  expect download(tab).utf8()
      == before_crash_safety.replace("}]}", `}],"reach":3,"first_page_number":1}`)
    and from_menu(tab) is none

  rename(tab, "No. 13")
  tab.reload()
  expect tab.value("Issue name") == "No. 13" and lineup(tab) == ["A 1–7", "X 8"]
  load_sample(tab)
  tab.reload()
  expect tab.value("Issue name") == "Weekly Comet No. 7" and lineup(tab).size == 41
  expect tab.stored(:local, "issue") == before_crash_safety
}

test "loading the sample is saved even if it's the first change, and so is undoing that" {
  tab = open_after_upgrade(before_crash_safety)
  load_sample(tab)
  expect open_tab("/").value("Issue name") == "Weekly Comet No. 7"
  tab.click("Undo")
  expect open_tab("/").value("Issue name") == "No. 12"
}

// After a crash, the later work comes back a moment after the page opens.
test "opening the page saves nothing, so later work can still come back" {
  tab = open_after_upgrade(each(before_crash_safety, damaged))
  wait(1m)
  expect tab.stored_keys(:unsent).is_empty()
  save_text_in_another_tab(tab, before_crash_safety.replace("No. 12", "No. 13"))
  expect tab.value("Issue name") == "No. 13" and tab.count(css("header .alert")) == 0
}

test "if later work is damaged, the page warns, and doesn't pass off the older issue as it" {
  tab = open_after_upgrade(before_crash_safety)
  rename(tab, "No. 13")
  save_text_in_another_tab(tab, damaged)

  // A page that's open keeps the last issue that it could read.
  is_reloaded = each(true, false)
  if is_reloaded { tab.reload() }
  expect tab.value("Issue name") == if is_reloaded { "Weekly Comet No. 7" } else { "No. 13" }
  expect from_warning(tab) == damaged
  rename(tab, "No. 14")
  expect open_tab("/").value("Issue name") == "No. 14"
}

test "the unreadable issues that an earlier version put aside are offered, until there's a later" {
  tab = open_after_upgrade(before_crash_safety)
  tab.store(:local, "issue.unread", "first")
  tab.store(:local, "issue.unread.2", "second")
  tab.reload()
  expect from_warning(tab) is none and from_menu(tab) == "second"
  save_text_in_another_tab(tab, "third")
  rename(tab, "No. 13")
  expect from_menu(tab) == "third"
}

test "with the storage full, an earlier version's issue opens, and isn't harmed by an edit" {
  tab = open_blank_tab()
  tab.store(:local, "issue", before_crash_safety)
  tab.set_storage_full(true)
  tab.visit("/")
  expect tab.value("Issue name") == "No. 12" and tab.count(css("header .alert")) == 0
  rename(tab, "No room")
  expect tab.value("Issue name") == "No room" and tab.has_text(role(:alert), "couldn't be saved")
  tab.reload()
  expect tab.value("Issue name") == "No. 12"
}

test "before the first save, a tab doesn't erase a save that it missed, by either version" {
  tab = open_after_upgrade(before_crash_safety)
  theirs = before_crash_safety.replace("No. 12", "Theirs")
  save_text_in_another_tab(tab, theirs, area: each(:local, :unsent), is_heard: false)
  rename(tab, "Mine")
  expect tab.has_text(css("body"), "Another tab has changed") and tab.is_disabled("Undo")
  expect tab.value("Issue name") == "Theirs" and open_tab("/").value("Issue name") == "Theirs"
}

test "an earlier version that's still open is followed only until this one has saved" {
  (first, second) = (open_after_upgrade(before_crash_safety), open_tab("/"))
  save_text_in_another_tab(first, before_crash_safety.replace("No. 12", "Old tab"), area: :local)
  expect first.value("Issue name") == "Old tab"
  rename(first, "No. 13")
  save_text_in_another_tab(first, before_crash_safety, area: :local)
  expect first.is_enabled("Undo")
  expect [first, second, open_tab("/")].all(tab => tab.value("Issue name") == "No. 13")
}
