// What the browser has saved besides the issue that's being edited.
import json
import page { StorageArea }
import storage
import ./rules/issue { Issue }

pub const key = "issue"

// The latest saved text that couldn't be read as an issue, for as long as the browser keeps it.
pub var unreadable = latest_unreadable(:local)

live other_tabs = storage.watch(key, on.outside_change: look_again())

fn look_again() { @unreadable = latest_unreadable(:local) }

// The slot copies unreadable text before it saves over it, but not if it has that text already.
// This does, so that the last copy is always the latest. If there's no room, the slot reports that.
pub fn prepare_to_save() {
  if unreadable_now(:local) is some(text) {
    copies = copies_in(:local)
    if copies.last() != text { _ = Storage.set(:local, copy_key(copies.size + 1), text) }
  }

  look_again()
}

fn latest_unreadable(area: StorageArea) -> Text? {
  unreadable_now(area) else copies_in(area).last()
}

fn unreadable_now(area: StorageArea) -> Text? {
  text = try Storage.get(area, key)
  if json.try_decode<Issue>(text) is none { text } else { none }
}

// The unreadable texts that have been saved over, the oldest first.
fn copies_in(area: StorageArea) -> List<Text> {
  var copies = List<Text>()
  while Storage.get(area, copy_key(copies.size + 1)) is some(text) { copies.push(text) }

  copies
}

// These are the slot's own names for its copies.
fn copy_key(number: Int) -> Text {
  if number == 1 { "{key}.unread" } else { "{key}.unread.{number}" }
}
