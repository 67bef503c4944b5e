// A running order for a manga weekly.
import extra/panes { Pane, Panes }
import ./desk
import ./views/order { RunningOrder }
import ./views/plan { PagePlan }
import ./workspace

const side_width = 320

const layout = [
  Pane { label: "Running order", size: side_width, least: 270 },
  Pane { label: "Pages", least: 380 },
]

view Page() {
  var sizes = List<Int>()
  live stage_width = workspace.window_width - (@sizes.first() else side_width)

  <div class="app">
    <header class="masthead">
      <h1>"Running Order"</h1>
    </header>
    <main>
      <Panes panes={layout} sizes={edit @sizes}>
        view pane(index) {
          match index {
            0 => <RunningOrder/>
            else => <div class="stage"><PagePlan issue={desk.draft} width={@stage_width}/></div>
          }
        }
      </Panes>
    </main>
  </div>
}
