// The bar along the top, with the issue's name and what can be done to the whole issue.
import icons { Icon }
import unicode
import ../desk
import ../saved
import ./issue_menu { IssueMenu, download_unreadable }
import ./unsaved { AskBeforeLeaving }

pub view Masthead() {
  // The name is saved once it's finished, so that it's one step to undo.
  var new_name: Text? = none

  <header>
    <div class="masthead dark">
      <h1>"Running Order"</h1>
      <input
        class="name"
        aria-label="Issue name"
        placeholder="Name this issue"
        maxlength="80"
        value={@new_name else desk.issue.name}
        on.input={@new_name = if value == desk.issue.name { none } else { value }}
        on.change={
          @new_name = none
          desk.change(it => it.name = unicode.trim(value))
        }
      />
      <button
        class="ghost icon"
        aria-label="Undo"
        data-tip="Undo"
        data-tip-keys="Ctrl+Z"
        disabled={not desk.can_undo}
        on.click={desk.step_back()}
      >
        <Icon name={icons.undo_2}/>
      </button>
      <button
        class="ghost icon"
        aria-label="Redo"
        data-tip="Redo"
        data-tip-keys="Ctrl+Shift+Z"
        disabled={not desk.can_redo}
        on.click={desk.step_forward()}
      >
        <Icon name={icons.redo_2}/>
      </button>
      <IssueMenu/>
    </div>
    if desk.is_unsaved {
      <p class="alert danger" role="alert">
        "Your changes couldn't be saved in this browser. To keep them, download the issue from the Issue menu."
      </p>
    } else if desk.is_unreadable {
      <p class="alert danger unreadable" role="alert">
        "The issue saved in this browser couldn't be read, so this is the sample."
        if saved.unreadable is some(text) {
          <button class="small" on.click={download_unreadable(text)}>
            "Download the unreadable issue"
          </button>
        }
      </p>
    }
    if desk.is_unsaved or @new_name is not none { <AskBeforeLeaving/> }
  </header>
}
