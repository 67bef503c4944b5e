// The page plan, which shows every opening of the magazine, from right to left.
import ../rules/flatplan { Row, Tile, rows_of }
import ../rules/issue { Issue }
import ../workspace
import ../advisor
import ./sketch { Sketch }

const least_opening_width = 76

// `width` is how many pixels there are to draw in.
pub view PagePlan(issue: Issue, width: Int) {
  live per_row: Size = max(4, width / least_opening_width)
  live rows = rows_of(issue, @per_row)

  <div class="plan" style.--columns={@per_row * 2}>
    if @rows.is_empty() {
      <p class="empty">"There are no pages yet. Add a bundle to print on."</p>
    }
    for at, row in @rows key at { <PlanRow issue={issue} row={row}/> }
  </div>
}

view PlanRow(issue: Issue, row: Row) {
  <div class="plan-row">
    for run in row.items {
      item = issue.items.get(run.at) else continue
      <div
        class="item-run"
        class.starts={run.is_start}
        data-kind={item.kind}
        style.grid-column="{run.column} / span {run.span}"
        aria-hidden="true"
      >
        if item.kind != :ad and run.span > 1 { <bdi>{item.title}</bdi> }
      </div>
    }
    for opening in row.openings {
      <div class="opening">
        <Side tile={opening.right}/>
        <Side tile={opening.left}/>
      </div>
    }
    for run in row.bundles {
      bundle = issue.bundles.get(run.at) else continue
      <div
        class="bundle-run"
        class.starts={run.is_start}
        data-paper={bundle.paper}
        style.grid-column="{run.column} / span {run.span}"
      >
        if run.is_start {
          <bdi>
            if run.span > 1 { "Bundle " } "{run.at + 1}"
          </bdi>
        }
      </div>
    }
  </div>
}

view Side(tile: Tile?) {
  if tile is some(printed) {
    <PlanPage tile={printed}/>
  } else {
    <span class="cover">"cover"</span>
  }
}

// Hundreds of tab stops would be a trap, so the keyboard's way in is the Leaf through button.
view PlanPage(tile: Tile) {
  <button
    id="page-{tile.number}"
    class="plain page"
    class.lit={tile.item_id is some(id) and workspace.spotlight == id}
    tabindex="-1"
    aria-label="Page {tile.folio}: {tile.caption()}"
    data-tip={tile.caption()}
    on.click={workspace.read_from(tile.number)}
  >
    <Sketch tile={tile}/>
    if tile.page == 1
        and advisor.marked.find_where(move => move.item.id == tile.item_id) is some(at) {
      <span class="move-number" class.of-swaps={advisor.previewed == advisor.Offer.swaps}>
        "{at + 1}"
      </span>
    }
    <span class="folio">"{tile.folio}"</span>
  </button>
}
