// Asks for chapter swaps, and shows the plan to preview, apply or turn down.
import ../advisor { Offer }
import ../desk
import ../rules/issue { max_reach }
import ../rules/moves { Move }
import ../rules/problems { problems_in }
import ../rules/swap { partner_of }
import ../rules/swap_plan { SwapPlan }
import ../rules/wording { name_fixed, name_place }
import ../swapper
import ./offer { ListedMove, OfferBox, PreviewButton, Unfixed }

pub view Swaps() {
  <OfferBox class="swaps" aria-label="Chapter swaps">
    <div class="asking">
      <button aria-disabled={swapper.status is :searching} on.click={ask()}>
        "Find chapter swaps"
      </button>
      <label data-tip="How many chapters apart two may be, and still be swapped">
        "Reach"
        <select value={desk.issue.reach} on.change={swapper.set_reach(value)}>
          for reach in 1..=max_reach { <option value="{reach}">"{reach}"</option> }
        </select>
      </label>
    </div>
    <div role="status" id="swap-status"><Progress/></div>
    if swapper.plan is some(plan) { <PlannedSwaps plan={plan}/> }
    if swapper.status is :answered(advice) and not advice.is_exhaustive {
      <p class="note">"The search was cut short, so a better plan may exist."</p>
    }
  </OfferBox>
}

fn ask() {
  if swapper.status is :searching { return }
  if advisor.previewed == Offer.swaps { advisor.set_preview(none) }
  swapper.find()
}

view Progress() {
  match swapper.status {
    :unasked => <p class="note">"Swapping chapters that are near each other may fix more."</p>
    :searching => <p class="note searching">
      <span class="spinner" aria-hidden="true"></span>"Searching for swaps…"
    </p>
    :failed => <p class="note">
      "The search couldn't be run. Check your connection, and try again."
    </p>
    :answered(advice) => <h3>
      {advice.plan.map(plan => heading_for(plan)) else "No helpful swaps found"}
    </h3>
  }
}

fn heading_for(plan: SwapPlan) -> Text {
  ads = if plan.proposal.moved.is_empty() {
    ""
  } else {
    " and move {plan.proposal.moved.size.with_noun("ad", "ads")}"
  }

  fixed = name_fixed(advisor.problems, problems_in(plan.proposal.issue))
  "Swap {plan.swaps.size.with_noun("pair", "pairs")}{ads} to fix {fixed}"
}

view PlannedSwaps(plan: SwapPlan) {
  <ol>
    for at, move in swapper.moves key move.item.id {
      <ListedMove offer={:swaps} number={at + 1} move={move} place={name_change(move, plan)}/>
    }
  </ol>
  <Unfixed id="swaps-unfixed" problems={problems_in(plan.proposal.issue)}/>
  <footer>
    <PreviewButton offer={:swaps} aria-label="Preview the swaps"/>
    <button class="primary" on.click={advisor.apply(:swaps)}>"Swap and move"</button>
  </footer>
}

fn name_change(move: Move, plan: SwapPlan) -> Text {
  if move.item.kind != :chapter { return name_place(move.follows) }

  "swapped with {partner_of(move.item, plan.swaps).title}"
}
