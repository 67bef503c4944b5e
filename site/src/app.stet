// A running order for a manga weekly.
import extra/panes { Pane, Panes }
import ./views/checks { Checks }
import ./views/order { RunningOrder }
import ./views/stage { Stage }
import ./workspace

const side_width = 310

const layout = [
  Pane { label: "Lineup", size: side_width, least: 270 },
  Pane { label: "Pages", least: 340 },
  Pane { label: "Checks", size: side_width, least: 270 },
]

view Page() {
  <div class="app">
    <header class="masthead">
      <h1>"Running Order"</h1>
    </header>
    <main>
      if workspace.has_panes { <ThreePanes/> } else { <Stage width={workspace.window_width}/> }
    </main>
  </div>
}

view ThreePanes() {
  var sizes = List<Int>()
  live sides = (@sizes.first() else side_width) + (@sizes.last() else side_width)

  <Panes panes={layout} sizes={edit @sizes}>
    view pane(index) {
      match index {
        0 => <RunningOrder/>
        1 => <Stage width={workspace.window_width - @sides}/>
        else => <Checks/>
      }
    }
  </Panes>
}
