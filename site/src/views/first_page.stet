// The field for the number that the printer gives the first page.
import ../desk
import ../rules/issue { max_first_page_number }
import ../rules/typed { read_first_page_number }
import ./unsaved { AskBeforeLeaving }

const refusal = "The first page number has to be a whole number from 1 to {max_first_page_number}."

// This outlasts the field, since one way to leave that is to open another tab.
pub var is_refused = false

task forget_refusal_at_a_new_number {
  restart on desk.issue.first_page_number

  @is_refused = false
}

pub view FirstPageField() {
  // The number is saved once it's finished, so that it's one step to undo.
  var typed: Text? = none
  live saved = "{desk.issue.first_page_number}"

  <div class="first-page">
    <label>
      "First page number"
      <input
        inputmode="numeric"
        aria-describedby="first-page-note"
        value={@typed else @saved}
        on.input={
          @typed = if value == @saved { none } else { value }
          @is_refused = false
        }
        on.change={
          @typed = none
          enter(value)
        }
      />
    </label>
    if @is_refused {
      <p id="first-page-note" class="refusal" role="alert">{refusal}</p>
    } else {
      <p id="first-page-note" class="muted">"The later pages count up from it."</p>
    }
    if @typed is not none { <AskBeforeLeaving/> }
  </div>
}

// Says it for a moment on a tab that doesn't have the field.
pub view RefusalBar() {
  task fade {
    await sleep(5s)
    @is_refused = false
  }

  <p class="alert danger" role="alert">{refusal}</p>
}

fn enter(typed: Str) {
  number = read_first_page_number(typed) else {
    @is_refused = true
    return
  }

  desk.change(it => it.first_page_number = number)
}
