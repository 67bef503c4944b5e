// The parts that the proposal and the swap plan are both drawn from.
import icons { Icon }
import ../advisor { Offer }
import ../desk
import ../rules/layout { pages_before }
import ../rules/moves { Move }
import ../rules/problems { Problem }
import ../workspace

pub view OfferBox(children: view(), ...section) {
  <section ... class="advice" class.stale={desk.is_dragging}>children()</section>
}

pub view ListedMove(offer: Offer, number: Int, move: Move, place: Str) {
  <li>
    <span class="move-number" class.of-swaps={offer == :swaps} aria-hidden="true">"{number}"</span>
    <button class="plain move" on.click={show_move(move)}>
      <strong>{move.item.title}</strong>
      <span class="note">"From page {move.from} to {move.to}, {place}"</span>
    </button>
    <button
      class="ghost icon small"
      aria-label="Pin {move.item.title}"
      data-tip="Pin this {move.item.kind.name}, and find another way"
      on.click={advisor.pin(move.item, offer)}
    >
      <Icon name={icons.pin}/>
    </button>
  </li>
}

// Either offer may be in preview, so this looks for the item in whatever the plan is showing.
fn show_move(move: Move) {
  at = advisor.shown.position_of(move.item.id) else return
  workspace.show_page(pages_before(advisor.shown.items, at) + 1, move.item.id)
}

pub view Unfixed(id: Literal, problems: [Problem]) {
  live items = desk.issue.items.filter(item => problems.any(problem => problem.item_id == item.id))

  if @items.is_empty() { return }
  <p class="note" id={id}>"Still wrong afterward: {@items.map(item => item.title).join(", ")}."</p>
}

pub view PreviewButton(offer: Offer, ...button) {
  <button ... aria-pressed={advisor.previewed == offer} on.click={toggle_preview(offer)}>
    <Icon name={icons.eye}/>"Preview"
  </button>
}

fn toggle_preview(offer: Offer) {
  if advisor.previewed == offer { return advisor.set_preview(none) }

  advisor.set_preview(offer)
  workspace.open(:plan)
}
