import ./helpers { IssueRecipe, ad, chapter, color_paper, issue_of, newsprint }

fn small_issue() -> Issue {
  issue_of(
    [ad("x", 2), chapter("A", 5, color: 3, pictures: [1, 4])],
    [color_paper(4), newsprint(4)],
  )
}

test "each tile says what's on its page, and what's wrong with it" {
  tiles = tiles_of(small_issue())
  expect tiles.map(tile => tile.caption()) == [
    "x, page 1", "x, page 2", "A, page 1, split picture", "A, page 2, split picture",
    "A, page 3, wrong paper", "A, page 4", "A, page 5", "Empty",
  ]
  expect tiles.map(tile => tile.art.name).join(" ")
    == "ad ad first_half second_half panels first_half second_half empty"
}

test "pages that are held open are marked empty, even if a file gave them a picture" {
  held = Item { kind: :empty, title: "Held", pages: 2, pictures: [1] }
  expect empty_pages_of(issue_of([ad("x"), held], [newsprint(4)])) == [2, 3, 4]
}

test "a label covers just its own pages in each row" {
  rows = rows_of(small_issue(), 3)
  expect rows.map(row => row.openings.size) == [3, 2]
  expect rows[0].items == [
    Run { at: 0, column: 2, span: 2, is_start: true },
    Run { at: 1, column: 4, span: 3, is_start: true },
  ]
  expect rows[1].items == [Run { at: 1, column: 1, span: 2, is_start: false }]
  expect rows[1].bundles == [Run { at: 1, column: 1, span: 3, is_start: false }]
}

test "reading right and then left meets every page once, in order" (recipe: IssueRecipe) {
  issue = recipe.issue()
  var met = List<Int>()
  for row in rows_of(issue, 3) {
    for opening in row.openings {
      if opening.right is some(tile) { met.push(tile.number) }
      if opening.left is some(tile) { met.push(tile.number) }
    }
  }

  expect met == List.filled_by(issue.bundles.size * 4, index => index + 1)
}

test "each page has its own item's label above it, and its own bundle's below" (
  recipe: IssueRecipe,
) {
  issue = recipe.issue()
  for row in rows_of(issue, each(1, 3, 4)) {
    sides: List<Tile?> = row.openings.flat_map(opening => [opening.right, opening.left])
    for column in 0..sides.size + 2 {
      var item_labels = List<(Int, Bool)>(), bundle_labels = List<(Int, Bool)>()
      if sides.get(column - 1) is some(some(tile)) {
        // A recipe's bundles have four pages each, and its ids count from 1.
        bundle_labels.push(((tile.number - 1) / 4, tile.number % 4 == 1))
        if tile.item_id is some(id) { item_labels.push((id - 1, tile.page == 1)) }
      }

      expect labels_at(row.items, column) == item_labels
      expect labels_at(row.bundles, column) == bundle_labels
    }
  }
}

// The position of each thing whose label covers a column, and whether it's shown as starting there.
fn labels_at(labels: [Run], column: Int) -> List<(Int, Bool)> {
  labels
    .filter(run => run.column <= column < run.column + run.span)
    .map(run => (Int(run.at), run.is_start and run.column == column))
}
