// The contents list, set as a page to print or copy.
import browser
import icons { Icon }
import widgets/toasts
import ../desk
import ../rules/contents { contents_of, contents_text }
import ../rules/issue { Issue }
import ../rules/standing { draft_line }

// A test can't see the browser's own print dialog, so it watches this port.
pub port Printer {
  print()
}

pub data BrowserPrinter {}

pub BrowserPrinter is Printer {
  fn print(self) { Window.print() }
}

pub view ContentsTab() {
  <div class="contents-tab">
    <div class="row">
      <button on.click={copy_contents()}><Icon name={icons.clipboard}/>"Copy as text"</button>
      <button on.click={Printer.print()}><Icon name={icons.printer}/>"Print"</button>
    </div>
    <ContentsSheet issue={desk.draft}/>
  </div>
}

pub view ContentsSheet(issue: Issue) {
  live entries = contents_of(issue)

  <article class="contents light">
    <header>
      <h2>"Contents"</h2>
      <p>{issue.name}</p>
    </header>
    if draft_line(issue) is some(line) { <p class="draft">{line}</p> }
    if @entries.is_empty() {
      <p class="empty">"Chapters and features will be listed here."</p>
    }
    <ol>
      for entry in @entries key entry.item.id {
        <li data-kind={entry.item.kind}>
          <span class="page-number">{entry.page_text()}</span>
          <span class="title">{entry.item.title}</span>
          if entry.opens_in_color { <span class="color-note">"Color"</span> }
          if not entry.item.author.is_empty() {
            <span class="leader"></span>
            <span class="author">{entry.item.author}</span>
          }
        </li>
      }
    </ol>
  </article>
}

action copy_contents() {
  skip if running

  if await Clipboard.write(contents_text(desk.issue)) {
    toasts.show("Copied the contents.", kind: :success)
  } else {
    toasts.show("This browser wouldn't copy the contents.", kind: :error)
  }
}
