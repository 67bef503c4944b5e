// A running order for a manga weekly.
import extra/panes { Pane, Panes }
import widgets/shortcuts
import widgets/tooltips
import ./desk
import ./views/masthead { Masthead }
import ./views/checks { Checks }
import ./views/order { RunningOrder }
import ./views/stage { Stage }
import ./workspace

const side_width = 310

const layout = [
  Pane { label: "Lineup", size: side_width, least: 270 },
  Pane { label: "Pages", least: 340 },
  Pane { label: "Checks", size: side_width, least: 270 },
]

type Command = undo | redo

const commands = [
  shortcuts.Command { id: Command.undo, label: "Undo", keys: "mod+z" },
  shortcuts.Command { id: Command.redo, label: "Redo", keys: "mod+shift+z" },
]

fn run(command: Command) {
  match command {
    :undo => desk.step_back()
    :redo => desk.step_forward()
  }
}

view Page() {
  var listener = shortcuts.Listener()

  <div class="app" on.keydown={if @listener.press(event, commands) is some(id) { run(id) }}>
    <Masthead/>
    <main>
      if workspace.has_panes { <ThreePanes/> } else { <Stage width={workspace.window_width}/> }
    </main>
    <tooltips.Tooltips/>
  </div>
}

view ThreePanes() {
  var sizes = List<Int>()
  live sides = (@sizes.first() else side_width) + (@sizes.last() else side_width)

  <Panes panes={layout} sizes={edit @sizes}>
    view pane(index) {
      match index {
        0 => <RunningOrder/>
        1 => <Stage width={workspace.window_width - @sides}/>
        else => <Checks/>
      }
    }
  </Panes>
}
