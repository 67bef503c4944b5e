// What the editor is looking at, and how much room there is for it. None of this is saved.
import ./rules/item { Item, Kind }

// A narrower window has no room for the side panes, which become tabs.
const least_width_for_panes = 980
const usual_chapter_pages = 19

pub table Tab | label: Str | has_pane: Bool {
  lineup      | "Lineup"   | true
  plan        | "Pages"    | false
  checks      | "Checks"   | true
  bundles     | "Bundles"  | false
  contents    | "Contents" | false
}

pub data Editing { item: Item, is_new: Bool }

pub var editing: Editing? = none
pub var window_width = Window.size().0
var chosen_tab = Tab.plan

// The page that the reader was opened at, while it's open.
pub var reading: Size? = none

// The id of the item that the plan is pointing out.
pub var spotlight: Int? = none

pub live has_panes = @window_width >= least_width_for_panes
pub live tabs = Tab.all.filter(one => not (@has_panes and one.has_pane))
pub live tab = if @tabs.has(@chosen_tab) { @chosen_tab } else { Tab.plan }

task follow_window {
  loop {
    await Window.wait_for(["resize"])
    @window_width = Window.size().0
  }
}

pub fn open(wanted: Tab) { @chosen_tab = wanted }

pub fn edit_item(item: Item) { @editing = Editing { item, is_new: false } }

pub fn start_item(kind: Kind) {
  title = if kind == :empty { "Held open" } else { "" }
  item = Item { kind, title, pages: if kind == :chapter { usual_chapter_pages } else { 1 } }
  @editing = Editing { item, is_new: true }
}

pub fn stop_editing() { @editing = none }

pub fn read_from(number: Size) { @reading = number }

pub fn stop_reading() { @reading = none }

// Scrolls the plan to a page, and points out the item on it for a moment.
pub action show_page(number: Int, item_id: Int?) {
  restart if running

  @chosen_tab = :plan
  @spotlight = item_id
  Window.scroll_to("page-{number}")
  await sleep(3s)
  @spotlight = none
}
