// A running order for a manga weekly.
import extra/panes { Pane, Panes }
import widgets/dialog
import widgets/shortcuts
import widgets/toasts
import widgets/tooltips
import ./views/contents_page { BrowserPrinter, ContentsSheet, Printer }
import ./views/item_dialog { ItemDialog }
import ./advisor
import ./desk
import ./rules/facing { turns_to }
import ./views/reader { Reader }
import ./views/masthead { Masthead }
import ./views/checks { Checks }
import ./views/order { RunningOrder }
import ./views/stage { Stage }
import ./workspace

with Printer = BrowserPrinter {}

const lineup_width = 340
const checks_width = 310

const layout = [
  Pane { label: "Lineup", size: lineup_width, least: 270 },
  Pane { label: "Pages", least: 320 },
  Pane { label: "Checks", size: checks_width, least: 270 },
]

type Command = undo | redo

const commands = [
  shortcuts.Command { id: Command.undo, label: "Undo", keys: "mod+z" },
  shortcuts.Command { id: Command.redo, label: "Redo", keys: "mod+shift+z" },
]

fn run(command: Command) {
  match command {
    :undo => desk.step_back()
    :redo => desk.step_forward()
  }
}

view Page() {
  var listener = shortcuts.Listener()

  <div class="app" on.keydown={if @listener.press(event, commands) is some(id) { run(id) }}>
    <Masthead/>
    <main>
      if workspace.has_panes { <ThreePanes/> } else { <Stage width={workspace.window_width}/> }
    </main>
    <div class="printout"><ContentsSheet issue={desk.issue}/></div>
    if workspace.editing is some(editing) {
      <ItemDialog
        key={editing.item.id}
        item={editing.item}
        is_new={editing.is_new}
        on.close={workspace.stop_editing()}
      />
    }
    if workspace.reading is some(number) {
      <Reader
        key={number}
        issue={advisor.shown}
        first_turns={turns_to(number)}
        on.close={workspace.stop_reading()}
      />
    }
    <dialog.ConfirmDialog/>
    <toasts.ToastList/>
    <tooltips.Tooltips/>
  </div>
}

view ThreePanes() {
  var sizes = List<Int>()
  live sides = (@sizes.first() else lineup_width) + (@sizes.last() else checks_width)

  <Panes panes={layout} sizes={edit @sizes}>
    view pane(index) {
      match index {
        0 => <RunningOrder/>
        1 => <Stage width={workspace.window_width - @sides}/>
        else => <Checks/>
      }
    }
  </Panes>
}
