// The magazine as a reader holds it, one opening at a time. Turning left goes forward.
import icons { Icon }
import widgets/dialog
import ../rules/facing { turns_to }
import ../rules/flatplan { Tile, openings_of }
import ../rules/issue { Issue }
import ./sketch { Sketch }

pub view Reader(issue: Issue, first_turns: Size, on.close) {
  var wanted_turns: Int = first_turns
  var went_forward = true
  live openings = openings_of(issue)

  // Another tab can take pages away.
  live turns = min(@wanted_turns, turns_to(issue.printed_pages()))
  live next_picture =
    @openings.first_where(opening => opening.turns > @turns and opening.starts_picture())?.turns

  fn turn_to(wanted: Int) {
    if not (0 <= wanted < @openings.size) { return }
    @went_forward = wanted > @turns
    @wanted_turns = wanted
  }

  <dialog.Dialog
    class="reader"
    aria-label="Leaf through"
    on.close={on.close()}
    on.keydown.left.prevent={turn_to(@turns + 1)}
    on.keydown.right.prevent={turn_to(@turns - 1)}
  >
    <header>
      <h2>"Leaf through"</h2>
      <button class="ghost icon" aria-label="Close" on.click={on.close()}>
        <Icon name={icons.x}/>
      </button>
    </header>
    <div aria-live="polite">
      if @openings.get(@turns) is some(opening) {
        <div class="book" class.forward={@went_forward} key={opening.turns}>
          <Leaf tile={opening.right}/>
          <Leaf tile={opening.left}/>
        </div>
      }
    </div>
    // A button that's really disabled would lose the focus, and the arrow keys with it.
    <div class="turning">
      <button aria-disabled={@turns + 1 >= @openings.size} on.click={turn_to(@turns + 1)}>
        <Icon name={icons.arrow_left}/>"Next"
      </button>
      <button
        class="ghost"
        aria-disabled={@next_picture is none}
        on.click={turn_to(@next_picture else return)}
      >
        "Next picture"
      </button>
      <button aria-disabled={@turns == 0} on.click={turn_to(@turns - 1)}>
        "Back"<Icon name={icons.arrow_right}/>
      </button>
    </div>
  </dialog.Dialog>
}

view Leaf(tile: Tile?) {
  <figure>
    if tile is some(shown) {
      <div class="leaf"><Sketch tile={shown}/></div>
      <figcaption class.faulty={shown.is_faulty()}>
        <b>"{shown.folio}"</b>
        <span>{shown.caption()}</span>
        <small>{shown.paper.label}</small>
      </figcaption>
    } else {
      <div class="leaf inside-cover">"Inside cover"</div>
    }
  </figure>
}
