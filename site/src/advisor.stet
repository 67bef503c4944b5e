// The proposal for the issue as it stands, and whether the plan is previewing it.
import ./desk
import ./rules/hint { hint_for }
import ./rules/issue { Issue }
import ./rules/item { Item }
import ./rules/problems { problems_in }
import ./rules/proposal { Move, advise }

var wants_preview = false

pub live advice = advise(desk.issue)
pub live moves: List<Move> = @advice.proposal?.moves_from(desk.issue) else []
pub live problems = problems_in(desk.issue)

// The issue after the proposal, or as it is if there's none.
live proposed: Issue = @advice.proposal?.issue else desk.issue
pub live problems_left = problems_in(@proposed)
pub live color_hint = hint_for(desk.issue, @problems_left)

// A drag needs the plan for itself.
pub live is_previewing = @wants_preview and not desk.is_dragging
pub live shown = if @is_previewing { @proposed } else { desk.draft }

task end_preview_at_any_change {
  restart on desk.issue

  @wants_preview = false
}

pub fn set_preview(is_on: Bool) { @wants_preview = is_on }

pub fn apply() {
  accepted = @proposed
  desk.change(it => it = accepted)
}

pub fn pin(ad: Item) {
  desk.change(it => it.update_item(Item { ..ad, is_pinned: true }))
}
