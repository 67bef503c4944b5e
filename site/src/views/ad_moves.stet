// The proposed advertisement moves, to preview, apply or turn down.
import ../advisor
import ../rules/wording { name_fixed, name_place }
import ./color_hint { ColorHint }
import ./offer { ListedMove, OfferBox, PreviewButton, Unfixed }

pub view AdMoves() {
  <OfferBox aria-labelledby="advice-title">
    if advisor.moves.is_empty() { <NoProposal/> } else { <ProposedMoves/> }
    if not advisor.advice.is_exhaustive {
      <p class="note">
        "There are too many ways to place these ads to try them all, so a better one may exist."
      </p>
    }
    if advisor.color_hint is some(found) { <ColorHint hint={found}/> }
  </OfferBox>
}

view NoProposal() {
  <h3 id="advice-title">"No helpful ad moves found"</h3>
  <p class="note">
    "Try moving a chapter or a bundle, unpinning an ad, or adding an ad or an empty page."
  </p>
}

view ProposedMoves() {
  live outcome = name_fixed(advisor.problems, advisor.problems_left)

  <h3 id="advice-title">"Move {advisor.moves.size.with_noun("ad", "ads")} to fix {@outcome}"</h3>
  <ol>
    for at, move in advisor.moves key move.item.id {
      <ListedMove offer={:ads} number={at + 1} move={move} place={name_place(move.follows)}/>
    }
  </ol>
  <Unfixed id="unfixed" problems={advisor.problems_left}/>
  <footer>
    <PreviewButton offer={:ads}/>
    <button class="primary" on.click={advisor.apply(:ads)}>"Move the ads"</button>
  </footer>
}
