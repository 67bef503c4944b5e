// The proposed advertisement moves and chapter swaps, to preview, apply or turn down.
import icons { Icon }
import ../advisor { Offer }
import ../desk
import ../rules/hint { Hint }
import ../rules/issue { max_reach }
import ../rules/layout { pages_before }
import ../rules/moves { Move }
import ../rules/problems { Problem, problems_in }
import ../rules/swap { partner_of }
import ../rules/swap_plan { SwapPlan }
import ../swapper
import ../workspace

pub view Advice() {
  <section class="advice" class.stale={desk.is_dragging} aria-labelledby="advice-title">
    if advisor.moves.is_empty() { <NoProposal/> } else { <Proposal/> }
    if not advisor.advice.is_exhaustive {
      <p class="note">
        "There are too many ways to place these ads to try them all, so a better one may exist."
      </p>
    }
    if advisor.color_hint is some(found) { <ColorHint hint={found}/> }
  </section>
}

view NoProposal() {
  <h3 id="advice-title">"No helpful ad moves found"</h3>
  <p class="note">
    "Try moving a chapter or a bundle, unpinning an ad, or adding an ad or an empty page."
  </p>
}

view Proposal() {
  live outcome = name_fixed(advisor.problems_left)

  <h3 id="advice-title">"Move {advisor.moves.size.with_noun("ad", "ads")} to fix {@outcome}"</h3>
  <ol>
    for at, move in advisor.moves key move.item.id {
      <ListedMove offer={:ads} number={at + 1} move={move} place={name_place(move.follows)}/>
    }
  </ol>
  <Unfixed id="unfixed" problems={advisor.problems_left}/>
  <footer>
    <PreviewButton offer={:ads}/>
    <button class="primary" on.click={advisor.apply(:ads)}>"Move the ads"</button>
  </footer>
}

view PreviewButton(offer: Offer, ...button) {
  <button ... aria-pressed={advisor.previewed == offer} on.click={toggle_preview(offer)}>
    <Icon name={icons.eye}/>"Preview"
  </button>
}

view ListedMove(offer: Offer, number: Int, move: Move, place: Str) {
  <li>
    <span class="move-number" class.of-swaps={offer == :swaps} aria-hidden="true">"{number}"</span>
    <button class="plain move" on.click={show_move(move)}>
      <strong>{move.item.title}</strong>
      <span class="note">"From page {move.from} to {move.to}, {place}"</span>
    </button>
    <button
      class="ghost icon small"
      aria-label="Pin {move.item.title}"
      data-tip="Pin this {move.item.kind.name}, and find another way"
      on.click={advisor.pin(move.item, offer)}
    >
      <Icon name={icons.pin}/>
    </button>
  </li>
}

view ColorHint(hint: Hint) {
  <div class="hint">
    <p class="note" id="hint">
      "Ads alone leave {hint.item.title} on newsprint. "
      "If it went {name_place(hint.follows)}, {name_outcome(hint)}."
      for item in hint.worsens { " {item.title} would have more color on newsprint." }
    </p>
    <button on.click={desk.change(it => it.move_item(hint.item.id, hint.to))}>
      "Move {hint.item.title} there"
    </button>
  </div>
}

pub view Swaps() {
  <section class="advice swaps" class.stale={desk.is_dragging} aria-label="Chapter swaps">
    <div class="asking">
      <button aria-disabled={swapper.status is :searching} on.click={ask()}>
        "Find chapter swaps"
      </button>
      <label data-tip="How many chapters apart two may be, and still be swapped">
        "Reach"
        <select value={desk.issue.reach} on.change={swapper.set_reach(value)}>
          for reach in 1..=max_reach { <option value="{reach}">"{reach}"</option> }
        </select>
      </label>
    </div>
    <div role="status" id="swap-status"><Progress/></div>
    if swapper.plan is some(plan) { <PlannedSwaps plan={plan}/> }
    if swapper.status is :answered(advice) and not advice.is_exhaustive {
      <p class="note">"The search was cut short, so a better plan may exist."</p>
    }
  </section>
}

view Progress() {
  match swapper.status {
    :unasked => <p class="note">"Swapping chapters that are near each other may fix more."</p>
    :searching => <p class="note searching">
      <span class="spinner" aria-hidden="true"></span>"Searching for swaps…"
    </p>
    :failed => <p class="note">
      "The search couldn't be run. Check your connection, and try again."
    </p>
    :answered(advice) => <h3>
      {advice.plan.map(plan => heading_for(plan)) else "No helpful swaps found"}
    </h3>
  }
}

view PlannedSwaps(plan: SwapPlan) {
  <ol>
    for at, move in swapper.moves key move.item.id {
      <ListedMove offer={:swaps} number={at + 1} move={move} place={name_change(move, plan)}/>
    }
  </ol>
  <Unfixed id="swaps-unfixed" problems={problems_in(plan.proposal.issue)}/>
  <footer>
    <PreviewButton offer={:swaps} aria-label="Preview the swaps"/>
    <button class="primary" on.click={advisor.apply(:swaps)}>"Swap and move"</button>
  </footer>
}

view Unfixed(id: Literal, problems: [Problem]) {
  live items = desk.issue.items.filter(item => problems.any(problem => problem.item_id == item.id))

  if @items.is_empty() { return }
  <p class="note" id={id}>"Still wrong afterward: {@items.map(item => item.title).join(", ")}."</p>
}

fn name_fixed(left: [Problem]) -> Text {
  all = advisor.problems.size
  if left.is_empty() { "everything" } else { "{all - left.size} of {all}" }
}

fn ask() {
  if swapper.status is :searching { return }
  if advisor.previewed == Offer.swaps { advisor.set_preview(none) }
  swapper.find()
}

fn heading_for(plan: SwapPlan) -> Text {
  ads = if plan.proposal.moved.is_empty() {
    ""
  } else {
    " and move {plan.proposal.moved.size.with_noun("ad", "ads")}"
  }

  fixed = name_fixed(problems_in(plan.proposal.issue))
  "Swap {plan.swaps.size.with_noun("pair", "pairs")}{ads} to fix {fixed}"
}

fn name_change(move: Move, plan: SwapPlan) -> Text {
  if move.item.kind != :chapter { return name_place(move.follows) }

  "swapped with {partner_of(move.item, plan.swaps).title}"
}

fn name_outcome(hint: Hint) -> Text {
  left = hint.problems_left
  if left == 0 { return "everything could be fixed" }
  if hint.spoils.is_empty() {
    return "all but {left.with_noun("problem", "problems")} could be fixed"
  }

  spoiled = hint.spoils.map(item => item.title).join(" and ")
  "that could be fixed, but {spoiled} would get a new problem, leaving {left} in all"
}

fn name_place(follows: Text?) -> Text {
  if follows is some(title) { "after {title}" } else { "at the front" }
}

fn toggle_preview(offer: Offer) {
  if advisor.previewed == offer { return advisor.set_preview(none) }

  advisor.set_preview(offer)
  workspace.open(:plan)
}

// Either offer may be in preview, so this looks for the item in whatever the plan is showing.
fn show_move(move: Move) {
  at = advisor.shown.position_of(move.item.id) else return
  workspace.show_page(pages_before(advisor.shown.items, at) + 1, move.item.id)
}
