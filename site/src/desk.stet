// The issue that's being edited.
import extra/sortable
import ./rules/issue { Issue }
import ./rules/lineup { lineup_of }
import ./rules/sample { sample_issue }

pub var issue = sample_issue()

pub live board = sortable.board(
  [@issue.items],
  item => item.id,
  item => item.title,
  on.move: @issue.move_item(value.id, value.to.index),
)

// The issue as it would be if the item that's being dragged were dropped now.
pub live draft = with_move(@issue, @board.planned)
pub live lineup = lineup_of(@draft)

fn with_move(take moved: Issue, planned: sortable.Move<Int>?) -> Issue {
  if planned is some(move) { moved.move_item(move.id, move.to.index) }
  moved
}
