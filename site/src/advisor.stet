// The proposal for the issue as it stands, and whether the plan is previewing it or the swaps.
import ./desk
import ./rules/hint { hint_for }
import ./rules/issue { Issue }
import ./rules/item { Item }
import ./rules/moves { Move }
import ./rules/problems { problems_in }
import ./rules/proposal { advise }
import ./swapper

pub type Offer = ads | swaps

var wanted_preview: Offer? = none

pub live advice = advise(desk.issue)
pub live moves: List<Move> = @advice.proposal?.moves_from(desk.issue) else []
pub live problems = problems_in(desk.issue)

live proposed = @advice.applied_to(desk.issue)
pub live problems_left = problems_in(@proposed)
pub live color_hint = hint_for(desk.issue, @problems_left)

// A drag needs the plan for itself.
pub live previewed: Offer? = if desk.is_dragging { none } else { @wanted_preview }

pub live shown: Issue = match @previewed {
  some(:ads) => @proposed
  some(:swaps) => swapper.plan?.proposal.issue else desk.issue
  none => desk.draft
}

// The moves whose numbers are on the plan's pages.
pub live marked: List<Move> = if @previewed == Offer.swaps { swapper.moves } else { @moves }

task end_preview_at_any_change {
  restart on desk.issue

  @wanted_preview = none
}

pub fn set_preview(offer: Offer?) { @wanted_preview = offer }

pub fn apply(offer: Offer) {
  accepted = if offer == :ads { @proposed } else { swapper.plan?.proposal.issue else return }
  desk.change(it => it = accepted)
}

// Pinning from the list of swaps searches again.
pub fn pin(item: Item, offer: Offer) {
  is_pinned = desk.change(it => it.update_item(Item { ..item, is_pinned: true }))
  if is_pinned and offer == :swaps { swapper.find() }
}
