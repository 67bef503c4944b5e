// The page plan, which shows every opening of the magazine, from right to left.
import ../rules/flatplan { Row, Tile, rows_of }
import ../rules/issue { Issue }
import ./sketch { Sketch }

table openings_per_row(window_width: Int) -> Size {
  0..=599     => 4
  600..=1399  => 8
  1400..=1799 => 10
  else        => 12
}

pub view PagePlan(issue: Issue) {
  var window_width = Window.size().0
  live per_row = openings_per_row(@window_width)
  live rows = rows_of(issue, @per_row)

  task follow_window {
    loop {
      await Window.wait_for(["resize"])
      @window_width = Window.size().0
    }
  }

  <div class="plan" style.--columns={@per_row * 2}>
    if @rows.is_empty() {
      <p class="empty">"There are no pages yet. Add a bundle to print on."</p>
    }
    for at, row in @rows key at { <PlanRow issue={issue} row={row}/> }
  </div>
}

view PlanRow(issue: Issue, row: Row) {
  <div class="plan-row">
    for run in row.items {
      item = issue.items.get(run.at) else continue
      <div
        class="item-run"
        class.starts={run.is_start}
        data-kind={item.kind}
        style.grid-column="{run.column} / span {run.span}"
        aria-hidden="true"
      >
        if item.kind != :ad and run.span > 1 { <bdi>{item.title}</bdi> }
      </div>
    }
    for opening in row.openings {
      <div class="opening">
        <PlanPage tile={opening.right}/>
        <PlanPage tile={opening.left}/>
      </div>
    }
    for run in row.bundles {
      bundle = issue.bundles.get(run.at) else continue
      <div
        class="bundle-run"
        class.starts={run.is_start}
        data-paper={bundle.paper}
        style.grid-column="{run.column} / span {run.span}"
      >
        if run.is_start {
          <bdi>
            if run.span > 1 { "Bundle " } "{run.at + 1}"
          </bdi>
        }
      </div>
    }
  </div>
}

view PlanPage(tile: Tile?) {
  if tile is some(shown) {
    <div class="page" role="img" aria-label="Page {shown.number}: {shown.caption()}">
      <Sketch tile={shown}/>
      <span class="folio">"{shown.number}"</span>
    </div>
  } else {
    <span class="cover">"cover"</span>
  }
}
