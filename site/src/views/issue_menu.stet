// Starts another issue, or keeps this one in a file.
import browser
import icons { Icon }
import json
import uploads
import widgets/dialog
import widgets/menus
import widgets/toasts
import ../desk
import ../rules/file_name { file_name_for }
import ../rules/issue { Issue }
import ../rules/sample { sample_issue }
import ../saved

pub view IssueMenu() {
  <uploads.FileButton
    class="ghost"
    aria-label="Open a file"
    accept=".json"
    multiple={false}
    on.files={for file in value { open_file(file) }}
  >
    <Icon name={icons.folder_open}/>
    <span class="wide-only">"Open"</span>
  </uploads.FileButton>
  <menus.Menu class="ghost" aria-label="Issue menu">
    view label() {
      <span class="wide-only">"Issue"</span>
      <Icon name={icons.chevron_down}/>
    }
    <menus.MenuItem on.click={download()}>"Download as a file"</menus.MenuItem>
    if saved.unreadable is some(text) {
      <menus.MenuItem on.click={download_unreadable(text)}>
        "Download the unreadable issue"
      </menus.MenuItem>
    }
    <menus.MenuItem on.click={switch_to(desk.issue.emptied("New issue"))}>
      "Start a new issue"
    </menus.MenuItem>
    <menus.MenuItem on.click={switch_to(sample_issue())}>"Load the sample"</menus.MenuItem>
  </menus.Menu>
}

fn download() {
  Files.download(File([json.encode(desk.issue)], file_name_for(desk.issue.name)))
}

// It's named so that Open takes it once it's been repaired.
pub fn download_unreadable(text: Str) { Files.download(File([text], "unreadable issue.json")) }

action open_file(file: File) {
  queue if running

  if await Files.read_text(file) is some(text) and json.try_decode<Issue>(text) is some(opened) {
    switch_to(opened)
  } else {
    toasts.show("That file isn't an issue that this page can read.", kind: :error)
  }
}

action switch_to(other: Issue) {
  skip if running

  // Undo would bring the old issue back, but only until the page is closed.
  has_work = desk.issue != sample_issue() and desk.issue != other
  detail = "The browser keeps one issue at a time. To keep this one too, download it first."
  if has_work
      and not await dialog.confirm("Replace this issue?", detail: detail, accept: "Replace") {
    return
  }

  desk.change(it => it = other)
}
