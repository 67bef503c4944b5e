// The dialog that adds an item, or changes or removes one.
import widgets/dialog
import widgets/toasts
import ../desk
import ../rules/issue { max_items }
import ../rules/item { Item, Kind, PageCount }
import ../rules/item_form { ItemForm, Mistake, form_for }
import ./unsaved { AskBeforeLeaving }

// `item` is how it was when the dialog opened, or what a new one starts from.
pub view ItemDialog(item: Item, is_new: Bool, on.close) {
  var form = form_for(item)
  var mistake: Text? = none

  // The choice of place is from the lineup as it was, so that another tab can't shift it.
  var choices = desk.issue.items
  var position: Size = desk.issue.items.size

  fn submit() {
    {
      made = @form.item(item.id)
      is_done = if is_new { add(made, @choices.get(@position - 1)) } else { update(item, made) }
      if is_done { on.close() }
    } catch found {
      @mistake = found.message
    }
  }

  fn remove() {
    check_unchanged(item) catch found {
      @mistake = found.message
      return
    }

    if not desk.change(it => it.remove_item(item.id)) { return }
    toasts.show("Removed {item.title}. Undo brings it back.")
    on.close()
  }

  // A stray click outside shouldn't throw away a form that's half filled.
  <dialog.AlertDialog aria-labelledby="item-title" on.close={on.close()}>
    <form on.submit={submit()} on.input={@mistake = none}>
      <h2 id="item-title">
        if is_new { "Add to the lineup" } else { "Edit {item.title}" }
      </h2>
      <Fields form={edit @form}/>
      if is_new {
        <PlaceChoice items={@choices} position={edit @position}/>
      }
      if @form.warning() is some(warning) { <p class="alert warning" role="alert">{warning}</p> }
      if @mistake is some(message) { <p class="alert danger" role="alert">{message}</p> }
      <footer>
        if not is_new {
          <button type="button" class="ghost danger remove" on.click={remove()}>"Remove"</button>
        }
        <button type="button" on.click={on.close()}>"Cancel"</button>
        <button class="primary">"Save"</button>
      </footer>
    </form>
    if @form != form_for(item) { <AskBeforeLeaving/> }
  </dialog.AlertDialog>
}

fn add(item: Item, follows: Item?) -> Bool {
  var position: Size = 0
  if follows is some(other) {
    at = desk.issue.items.find(other) else fail Mistake {
      message: "Another tab has changed or removed {other.title}. Choose another place.",
    }

    position = at + 1
  }

  desk.change(it => { it.add_item(item, position) }) catch _ {
    fail Mistake { message: "An issue can have at most {max_items} items." }
  }
}

fn update(opened: Item, changed: Item) -> Bool {
  check_unchanged(opened)
  desk.change(it => it.update_item(changed))
}

// The id alone won't do, since a removed item's goes to the next that's added.
fn check_unchanged(opened: Item) {
  if not desk.issue.items.has(opened) {
    fail Mistake { message: "Another tab has changed or removed this. Cancel, and look again." }
  }
}

view Fields(edit form: ItemForm) {
  <div class="fields">
    <label>"Title" <input autofocus maxlength="80" value={edit @form.title}/></label>
    if @form.kind == :chapter {
      <label>"Author" <input maxlength="80" value={edit @form.author}/></label>
    }
  </div>
  <div class="fields">
    <label class="kind">
      "Kind"
      <select value={edit @form.kind}>
        for kind in Kind.all { <option value={kind.name}>{kind.label}</option> }
      </select>
    </label>
    <label>"Page count" <input inputmode="numeric" value={edit @form.pages}/></label>
    if @form.kind != :empty {
      <label>"Color pages" <input inputmode="numeric" value={edit @form.color_pages}/></label>
    }
  </div>
  if @form.kind != :empty {
    <small class="muted">"Its color pages are the ones that it opens with."</small>
    <PictureChoice form={edit @form}/>
  }
  if @form.kind.has_pin() {
    advice = if @form.kind == :ad { "proposal" } else { "swap or hint" }
    <label>
      <input type="checkbox" checked={edit @form.is_pinned}/>"Pinned, so that no {advice} moves it"
    </label>
  }
}

view PictureChoice(edit form: ItemForm) {
  // A picture that no longer fits stays on show, so that it can be turned off.
  live last = max((@form.page_count() else 1) - 1, @form.pictures.last() else 0)

  if @last == 0 { return }
  <fieldset>
    <legend>"Two-page pictures, counting from its own first page"</legend>
    <div class="pairs">
      for first in 1..=@last {
        is_picture = @form.pictures.has(PageCount(first))
        <button
          type="button"
          class="small"
          aria-pressed={is_picture}
          on.click={@form.set_picture(first, not is_picture)}
        >
          "{first}–{first + 1}"
        </button>
      }
    </div>
  </fieldset>
}

view PlaceChoice(items: [Item], edit position: Size) {
  <label>
    "Place"
    <select value={edit @position}>
      <option value="0">"At the front"</option>
      for at, other in items { <option value="{at + 1}">"After {other.title}"</option> }
    </select>
  </label>
}
