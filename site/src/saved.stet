// What the browser has saved besides the issue that's being edited.
import json
import page { StorageArea }
import storage
import ./rules/issue { Issue }

pub const key = "issue"

// This is the area that outlasts a crash.
pub const area = StorageArea.unsent

// Earlier versions of the page saved here. It's only read, and never copied over as the page opens,
// since after a crash the other area looks empty until its later work comes back.
const older_area = StorageArea.local

// What an earlier version saved, until this one has saved anything.
var older_text = find_older_text()

pub live older_issue: Issue? = if @older_text is some(text) {
  json.try_decode<Issue>(text)
} else {
  none
}

pub live is_older_unreadable = @older_text is not none and @older_issue is none

// The latest saved text that couldn't be read as an issue, for as long as the browser keeps it.
pub var unreadable = find_unreadable()

live other_tabs = storage.watch(key, on.outside_change: look_again())

fn look_again() {
  @older_text = find_older_text()
  @unreadable = find_unreadable()
}

// Catches up with any write that this tab missed. The slot copies unreadable text before it saves
// over it, but not if it has that text already. This does, so that the last copy is the latest. If
// there's no room, the slot reports that.
pub fn prepare_to_save() {
  if unreadable_now(area) is some(text) {
    copies = copies_in(area)
    if copies.last() != text { _ = Storage.set(area, copy_key(copies.size + 1), text) }
  }

  look_again()
}

fn find_older_text() -> Text? {
  if Storage.get(area, key) is none { Storage.get(older_area, key) } else { none }
}

fn find_unreadable() -> Text? { latest_unreadable(area) else latest_unreadable(older_area) }

fn latest_unreadable(place: StorageArea) -> Text? {
  unreadable_now(place) else copies_in(place).last()
}

fn unreadable_now(place: StorageArea) -> Text? {
  text = try Storage.get(place, key)
  if json.try_decode<Issue>(text) is none { text } else { none }
}

// The unreadable texts that have been saved over, the oldest first.
fn copies_in(place: StorageArea) -> List<Text> {
  var copies = List<Text>()
  while Storage.get(place, copy_key(copies.size + 1)) is some(text) { copies.push(text) }

  copies
}

// These are the slot's own names for its copies.
fn copy_key(number: Int) -> Text {
  if number == 1 { "{key}.unread" } else { "{key}.unread.{number}" }
}
