// The running order, as a list to drag into shape.
import icons { Icon }
import extra/sortable
import widgets/menus
import ../rules/item { Kind }
import ../workspace
import ../desk
import ../rules/lineup { Placed }
import ../rules/wording { page_range }

pub view RunningOrder() {
  live chapters = desk.issue.items.count(item => item.kind == :chapter)
  live ads = desk.issue.items.count(item => item.kind == :ad)

  <section class="sidebar" aria-labelledby="order-title">
    <header>
      <hgroup>
        <h2 id="order-title">"Lineup"</h2>
        <p id="order-counts">
          "{@chapters.with_noun("chapter", "chapters")}, {@ads.with_noun("ad", "ads")}. Drag to reorder."
        </p>
      </hgroup>
      <menus.Menu class="small">
        view label() { <Icon name={icons.plus}/> "Add" }
        for kind in Kind.all {
          <menus.MenuItem on.click={workspace.start_item(kind)}>{kind.label}</menus.MenuItem>
        }
      </menus.Menu>
    </header>
    <div class="scrolls">
      if desk.issue.items.is_empty() { <p class="empty">"Add a chapter to begin."</p> }
      <sortable.Column board={desk.board} index={0} label="Running order" class="order">
        view row(item) {
          if desk.lineup.first_where(placed => placed.item.id == item.id) is some(placed) {
            <OrderRow placed={placed}/>
          }
        }
      </sortable.Column>
    </div>
  </section>
}

view OrderRow(placed: Placed) {
  item = placed.item
  marks = Mark.all.filter(mark => has_mark(placed, mark, desk.issue.printed_pages()))

  <div class="order-row" data-kind={item.kind}>
    <div
      class="about"
      style.--marks={marks.size}
      style.--letters={marks.sum(mark => mark.label.size)}
    >
      <span class="title">{item.title}</span>
      <Details placed={placed}/>
      <Marks marks={marks}/>
    </div>
    <button
      class="plain pages"
      data-tip="Show in the plan"
      disabled={placed.first_page > desk.issue.printed_pages()}
      on.click={workspace.show_page(placed.first_page, item.id)}
    >
      {page_range(desk.draft, placed.first_page, placed.last_page())}
    </button>
    <button
      class="ghost icon small"
      aria-label="Edit {item.title}"
      on.click={workspace.edit_item(item)}
    >
      <Icon name={icons.pencil}/>
    </button>
  </div>
}

// What a row says of its item, if there's room.
view Details(placed: Placed) {
  item = placed.item

  <span class="details">
    match item.kind {
      :chapter => <span>{item.pages.with_noun("page", "pages")}</span>
      else => <span class="kind">{item.kind.name}</span>
    }
    if item.color_pages > 0 and not placed.faults.has(:wrong_paper) {
      <span><i class="swatch" data-paper="color"></i>"color"</span>
    }
    if not item.pictures.is_empty() and not placed.is_split() {
      <span
        role="img"
        aria-label={item.pictures.size.with_noun("two-page picture", "two-page pictures")}
      >
        <Icon name={icons.book_open}/>"{item.pictures.size}"
      </span>
    }
  </span>
}

// What a row always shows, if only as an icon.
table Mark    | label: Str    | icon: icons.Drawing {
  pinned      | "pinned"      | icons.pin
  wrong_paper | "wrong paper" | icons.palette
  split       | "split"       | icons.scissors
  too_long    | "doesn't fit" | icons.file_x
}

fn has_mark(placed: Placed, mark: Mark, printed_pages: Int) -> Bool {
  match mark {
    :pinned => placed.item.kind.has_pin() and placed.item.is_pinned
    :wrong_paper => placed.faults.has(:wrong_paper)
    :split => placed.is_split()
    :too_long => placed.last_page() > printed_pages
  }
}

view Marks(marks: [Mark]) {
  <span class="marks">
    for mark in marks {
      <span
        class={if mark == :pinned { "pinned" } else { "fault" }}
        role="img"
        aria-label={mark.label}
        data-tip={mark.label}
      >
        <Icon name={mark.icon}/><span class="words">{mark.label}</span>
      </span>
    }
  </span>
}
