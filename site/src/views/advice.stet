// The proposed advertisement moves, to preview, apply or turn down.
import icons { Icon }
import ../advisor
import ../desk
import ../rules/hint { Hint }
import ../rules/proposal { Move }
import ../workspace

pub view Advice() {
  <section class="advice" class.stale={desk.is_dragging} aria-labelledby="advice-title">
    if advisor.moves.is_empty() { <NoProposal/> } else { <Proposal/> }
    if not advisor.advice.is_exhaustive {
      <p class="note">
        "There are too many ways to place these ads to try them all, so a better one may exist."
      </p>
    }
    if advisor.color_hint is some(found) { <ColorHint hint={found}/> }
  </section>
}

view NoProposal() {
  <h3 id="advice-title">"No helpful ad moves found"</h3>
  <p class="note">
    "Try moving a chapter or a bundle, unpinning an ad, or adding an ad or an empty page."
  </p>
}

view Proposal() {
  live fixed = advisor.problems.size - advisor.problems_left.size
  live outcome = if advisor.problems_left.is_empty() {
    "everything"
  } else {
    "{@fixed} of {advisor.problems.size}"
  }

  live unfixed = desk.issue.items.filter(
    item => advisor.problems_left.any(problem => problem.item_id == item.id)
  )

  <h3 id="advice-title">"Move {advisor.moves.size.with_noun("ad", "ads")} to fix {@outcome}"</h3>
  <ol>
    for at, move in advisor.moves key move.item.id { <ProposedMove number={at + 1} move={move}/> }
  </ol>
  if not @unfixed.is_empty() {
    <p class="note" id="unfixed">
      "Still wrong afterward: {@unfixed.map(item => item.title).join(", ")}."
    </p>
  }
  <footer>
    <button aria-pressed={advisor.is_previewing} on.click={toggle_preview()}>
      <Icon name={icons.eye}/>"Preview"
    </button>
    <button class="primary" on.click={advisor.apply()}>"Move the ads"</button>
  </footer>
}

view ProposedMove(number: Int, move: Move) {
  <li>
    <span class="move-number" aria-hidden="true">"{number}"</span>
    <button class="plain move" on.click={show_move(move)}>
      <strong>{move.item.title}</strong>
      <span class="note">"From page {move.from} to {move.to}, {name_place(move.follows)}"</span>
    </button>
    <button
      class="ghost icon small"
      aria-label="Pin {move.item.title}"
      data-tip="Pin this ad, and find another way"
      on.click={advisor.pin(move.item)}
    >
      <Icon name={icons.pin}/>
    </button>
  </li>
}

view ColorHint(hint: Hint) {
  <div class="hint">
    <p class="note" id="hint">
      "Ads alone leave {hint.item.title} on newsprint. "
      "If it went {name_place(hint.follows)}, {name_outcome(hint)}."
      for item in hint.worsens { " {item.title} would have more color on newsprint." }
    </p>
    <button on.click={desk.change(it => it.move_item(hint.item.id, hint.to))}>
      "Move {hint.item.title} there"
    </button>
  </div>
}

fn name_outcome(hint: Hint) -> Text {
  left = hint.problems_left
  if left == 0 { return "everything could be fixed" }
  if hint.spoils.is_empty() {
    return "all but {left.with_noun("problem", "problems")} could be fixed"
  }

  spoiled = hint.spoils.map(item => item.title).join(" and ")
  "that could be fixed, but {spoiled} would get a new problem, leaving {left} in all"
}

fn name_place(follows: Text?) -> Text {
  if follows is some(title) { "after {title}" } else { "at the front" }
}

fn toggle_preview() {
  advisor.set_preview(not advisor.is_previewing)
  if advisor.is_previewing { workspace.open(:plan) }
}

fn show_move(move: Move) {
  workspace.show_page(if advisor.is_previewing { move.to } else { move.from }, move.item.id)
}
