// The issue that's being edited.
import extra/sortable
import ./rules/flatplan { empty_pages_of }
import ./rules/problems { problems_in }
import ./rules/issue { Issue }
import ./rules/lineup { lineup_of }
import ./rules/sample { sample_issue }

pub var issue = sample_issue()

pub live board = sortable.board(
  [@issue.items],
  item => item.id,
  item => item.title,
  on.move: @issue.move_item(value.id, value.to.index),
)

// The issue as it would be if the item that's being dragged were dropped now.
pub live draft = with_move(@issue, @board.planned)
pub live lineup = lineup_of(@draft)
pub live empty_pages = empty_pages_of(@draft)

// Being too long counts as one problem, however many pages it's by.
pub live problem_count = problems_in(@draft).size + min(@draft.pages_over(), 1)

fn with_move(take moved: Issue, planned: sortable.Move<Int>?) -> Issue {
  if planned is some(move) { moved.move_item(move.id, move.to.index) }
  moved
}
