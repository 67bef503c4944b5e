// The suggestion of another place for an item whose color the advertisements can't fix.
import ../desk
import ../rules/hint { Hint }
import ../rules/wording { name_place }

pub view ColorHint(hint: Hint) {
  <div class="hint">
    <p class="note" id="hint">
      "Ads alone leave {hint.item.title} on newsprint. "
      "If it went {name_place(hint.follows)}, {name_outcome(hint)}."
      for item in hint.worsens { " {item.title} would have more color on newsprint." }
    </p>
    <button on.click={desk.change(it => it.move_item(hint.item.id, hint.to))}>
      "Move {hint.item.title} there"
    </button>
  </div>
}

fn name_outcome(hint: Hint) -> Text {
  left = hint.problems_left
  if left == 0 { return "everything could be fixed" }
  if hint.spoils.is_empty() {
    return "all but {left.with_noun("problem", "problems")} could be fixed"
  }

  spoiled = hint.spoils.map(item => item.title).join(" and ")
  "that could be fixed, but {spoiled} would get a new problem, leaving {left} in all"
}
