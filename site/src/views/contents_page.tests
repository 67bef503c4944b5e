import test_tabs { BrowserTab, css, open_tab, role }
import ../rules/helpers { ad, chapter, color_paper, issue_of, newsprint }
import ../rules/item { Item }
import ../steps { carry, open_issue }

with test_tabs

fn open_contents(items: [Item]) -> BrowserTab {
  tab = open_issue(issue_of(items, [color_paper(4), newsprint(8)]))
  tab.click(role(:tab, "Contents"))
  tab
}

fn listed(tab: BrowserTab) -> Text {
  tab.texts(css(".contents-tab li span:not(.leader)")).join(" ")
}

test "the contents follow the proposal, and promise color only once it will print" {
  tab = open_contents([
    ad("Soda"),
    Item { ..chapter("A", 3), author: "Oda" },
    chapter("B", 4, color: 1),
    Item { kind: :empty, title: "Held", pages: 1 },
    Item { kind: :feature, title: "Letters", pages: 2 },
  ])
  expect listed(tab) == "2 A Oda 5 B 10 Letters" and tab.count(css(".contents-tab .draft")) == 1
  tab.click("Move the ads")
  draft = "Draft: with 2 pages still empty, these numbers may change."
  expect listed(tab) == "1 A Oda 4 B Color 10 Letters"
    and tab.texts(css(".contents-tab .draft")) == [draft]
  tab.click("Copy as text")
  expect tab.copied() == "Test Weekly\n{draft}\n1\tA\tOda\n4\tB\t\tColor\n10\tLetters\t\n"
}

test "a chapter that isn't printed gets no page number" {
  tab = open_contents([chapter("A", 11), chapter("B", 1), chapter("C", 3)])
  expect listed(tab) == "1 A 12 B — C"
}

test "with its only chapter removed, the list says what goes there, until that's undone" {
  tab = open_issue(issue_of([chapter("A", 3), ad("X")], [newsprint(4)]))
  tab.click("Edit A")
  tab.click("Remove")
  expect tab.is_visible("Removed A. Undo brings it back.")
  tab.click(role(:tab, "Contents"))
  expect tab.texts(css(".contents-tab :is(.draft, .empty)")) == [
    "Draft: with 3 pages still empty, these numbers may change.",
    "Chapters and features will be listed here.",
  ]
  tab.click("Undo")
  expect listed(tab) == "1 A" and tab.texts(css(".stamp")) == ["Passed"]
}

data FakePrinter {}

FakePrinter is Printer {
  fn print(self) {}
}

test "the Print button prints once" with Printer = FakePrinter {} {
  tab = open_contents([chapter("A", 3)])
  tab.click("Print")
  expect Printer.print.calls.size == 1
}

fn printout(tab: BrowserTab) -> Text {
  tab.set_printing(true)
  printed = tab.screen()
  tab.set_printing(false)
  printed
}

test "a printout is the contents list alone, whatever is open on the screen" {
  set_time_limit(120s)
  tab = open_contents([ad("Soda"), Item { ..chapter("A", 11, color: 1), author: "Oda" }])
  just_contents = "at /\nContents Test Weekly 2AColorOda"
  expect printout(tab) == just_contents and not tab.is_visible(css(".printout"))

  tab.click("Copy as text")
  expect tab.is_visible("Copied the contents.") and printout(tab) == just_contents

  tab.click("Edit A")
  expect printout(tab) == just_contents

  tab.click("Cancel")
  tab.click(role(:tab, "Pages"))
  tab.click("Leaf through")
  expect printout(tab) == just_contents
}

test "a printout during a preview has the real page numbers, and says that it's a draft" {
  tab = open_contents([ad("Soda"), chapter("A", 3), chapter("B", 4, color: 1)])
  tab.click("Preview")
  tab.set_printing(true)
  expect tab.texts(css(".page-number")) == ["2", "5"]
  expect tab.texts(css(".draft")) == ["Draft: with 1 problem to fix, these numbers may change."]
}

test "a row that's being carried doesn't change the printout" {
  tab = open_contents([chapter("A", 3), chapter("B", 2)])
  carry(tab, "A", 1)
  expect listed(tab) == "1 B 3 A"
  expect printout(tab)
    == "at /\nContents Test Weekly Draft: with 7 pages still empty, these numbers may change. 1A 4B"
}

type Unfinished = carrying | dragging | previewing | editing | renaming

test "whatever is unfinished, the printout is of the issue that's saved" {
  set_time_limit(120s)
  tab = open_contents([ad("Soda"), chapter("A", 3), chapter("B", 4, color: 1)])
  match each(Unfinished.all) {
    :carrying => carry(tab, "Soda", 2)
    :dragging => {
      tab.hover("Move Soda")
      tab.pointer_down()
      tab.point_at("Move B", 5.0, 40.0)
      expect listed(tab) == "1 A 4 B Color"
    }
    :previewing => tab.click("Preview")
    :editing => {
      tab.click("Edit A")
      tab.type("Page count", "2")
    }
    :renaming => tab.type("Issue name", "No. 8")
  }

  // Printing takes the focus from a name, which saves it. So the new tab has to open afterward.
  printed = printout(tab)
  expect printed == printout(open_tab("/"))
}

test "a list that's longer than the window is printed whole" {
  tab = open_issue(issue_of(List.filled(60, chapter("A", 1)), [newsprint(64)]))
  tab.set_printing(true)
  expect tab.texts(css(".page-number")) == List.filled_by(60, index => "{index + 1}")
  (last, app) = (tab.bounding_box(css(".printout li:last-child")), tab.bounding_box(css(".app")))
  expect 1000.0 < last.y + last.height <= app.y + app.height
}

fn copied_lines(tab: BrowserTab) -> List<Text> {
  tab.click("Copy as text")
  (tab.copied() else "").lines().map(line => Text(line))
}

test "with pages held open, the contents are a draft, whether shown, printed or copied" {
  held = Item { kind: :empty, title: "Late", pages: 19 }
  tab = open_issue(issue_of([chapter("A", 5), held], [newsprint(24)]))
  tab.click(role(:tab, "Contents"))
  draft = "Draft: with 19 pages still empty, these numbers may change."
  expect tab.texts(css(".contents-tab .draft")) == [draft]
  expect printout(tab) == "at /\nContents Test Weekly {draft} 1A"
  expect copied_lines(tab) == ["Test Weekly", draft, "1\tA\t"]

  tab.click("Edit Late")
  tab.type("Kind", "Chapter")
  tab.click("Save")
  expect tab.count(css(".contents-tab .draft")) == 0
  expect printout(tab) == "at /\nContents Test Weekly 1A 6Late"
  expect copied_lines(tab) == ["Test Weekly", "1\tA\t", "6\tLate\t"]
}

test "with a problem, the copied contents say that they're a draft" {
  tab = open_issue(issue_of([chapter("A", 7, pictures: [1])], [newsprint(8)]))
  tab.click(role(:tab, "Contents"))
  expect copied_lines(tab)
    == ["Test Weekly", "Draft: with 1 problem to fix, these numbers may change.", "1\tA\t"]
}

type Ending = full | spare | held_open | held_and_spare | too_long

test "an issue is either stamped, or a draft wherever its contents go" {
  set_time_limit(120s)
  (ending, is_split) = (each(Ending.all), each(false, true))
  held = Item { kind: :empty, title: "Late", pages: 2 }
  rest: List<Item> = match ending {
    :full => [ad("Soda", 7)]
    :spare => [ad("Soda", 6)]
    :held_open => [held, ad("Soda", 5)]
    :held_and_spare => [held, ad("Soda", 2)]
    :too_long => [held, ad("Soda", 6)]
  }

  tab = open_contents([chapter("A", 5, pictures: [if is_split { 1 } else { 2 }])] + rest)
  is_final = ending == :full and not is_split
  expect tab.is_visible(css(".stamp")) == is_final

  shown = tab.texts(css(".contents-tab .draft"))
  expect shown.map(line => line.starts_with("Draft: ")) == if is_final { [] } else { [true] }
  expect copied_lines(tab) == ["Test Weekly"] + shown + ["1\tA\t"]
  tab.set_printing(true)
  expect tab.texts(css(".draft")) == shown
}
