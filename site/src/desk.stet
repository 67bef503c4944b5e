// The issue that's being edited. Every change is saved in the browser, and can be undone.
import storage
import extra/sortable
import extra/undo
import widgets/toasts
import ./rules/flatplan { empty_pages_of }
import ./rules/problems { count_problems }
import ./rules/issue { Issue }
import ./rules/lineup { lineup_of }
import ./rules/sample { sample_issue }
import ./saved

var history = undo.History<Issue>.new(max_steps: 200)

// Without clearing the history, Undo would erase what another tab has done.
live store = storage.slot(
  saved.key,
  saved.older_issue else sample_issue(),
  area: saved.area,
  shows_notice: false,
  on.outside_change: @history.clear(),
)

pub live issue = @store.value
pub live is_unreadable = @store.is_unreadable or saved.is_older_unreadable
pub live can_undo = @history.can_undo()
pub live can_redo = @history.can_redo()

// The masthead shows this, since the slot's own notice doesn't come back once it's dismissed.
pub live is_unsaved = @store.has_failed

pub live board = sortable.board(
  [@issue.items],
  item => item.id,
  item => item.title,
  on.move: change(it => it.move_item(value.id, value.to.index)),
)

pub live is_dragging = @board.planned is not none

// The issue as it would be if the item that's being dragged were dropped now.
pub live draft = if @board.planned is some(move) {
  @issue.with_move(move.id, move.to.index)
} else {
  @issue
}

pub live lineup = lineup_of(@draft)
pub live empty_pages = empty_pages_of(@draft)
pub live problem_count = count_problems(@draft)

// Makes a change as one step of the history. If it fails, nothing changes. It returns false if the
// change was refused because another tab had got there first.
pub fn change<E>(make_change: fn(edit Issue) fails E) -> ignorable Bool fails E {
  var changed = copy @issue
  make_change(edit changed)
  if changed == @issue { return true }

  @history.record(@issue)
  save(changed)
}

pub fn step_back() {
  var earlier = copy @issue
  if @history.undo(edit earlier) { save(earlier) }
}

pub fn step_forward() {
  var later = copy @issue
  if @history.redo(edit later) { save(later) }
}

type OutOfDate {}

// A tab can miss another's save, as when it's frozen. So this saves only over the issue that the
// editor was looking at.
fn save(changed: Issue) -> ignorable Bool {
  seen = @issue
  saved.prepare_to_save()
  @store.change(it => if it == seen { it = changed } else { fail OutOfDate {} }) catch _ {
    // The slot doesn't report a save by an earlier version of the page.
    @history.clear()
    toasts.show(
      "Another tab has changed this issue, so that wasn't done. Look again.",
      kind: :error,
    )
    return false
  }

  true
}
