// The running order, as a list to drag into shape.
import icons { Icon }
import extra/sortable
import widgets/menus
import ../rules/item { Kind }
import ../workspace
import ../desk
import ../rules/lineup { Placed }
import ../rules/wording { page_range }

pub view RunningOrder() {
  live chapters = desk.issue.items.count(item => item.kind == :chapter)
  live ads = desk.issue.items.count(item => item.kind == :ad)

  <section class="sidebar" aria-labelledby="order-title">
    <header>
      <hgroup>
        <h2 id="order-title">"Lineup"</h2>
        <p id="order-counts">
          "{@chapters.with_noun("chapter", "chapters")}, {@ads.with_noun("ad", "ads")}. Drag to reorder."
        </p>
      </hgroup>
      <menus.Menu class="small">
        view label() { <Icon name={icons.plus}/> "Add" }
        for kind in Kind.all {
          <menus.MenuItem on.click={workspace.start_item(kind)}>{kind.label}</menus.MenuItem>
        }
      </menus.Menu>
    </header>
    <div class="scrolls">
      if desk.issue.items.is_empty() { <p class="empty">"Add a chapter to begin."</p> }
      <sortable.Column board={desk.board} index={0} label="Running order" class="order">
        view row(item) {
          if desk.lineup.first_where(placed => placed.item.id == item.id) is some(placed) {
            <OrderRow placed={placed}/>
          }
        }
      </sortable.Column>
    </div>
  </section>
}

view OrderRow(placed: Placed) {
  item = placed.item

  <div class="order-row" data-kind={item.kind}>
    <div class="about">
      <span class="title">{item.title}</span>
      <Marks placed={placed}/>
    </div>
    <button
      class="plain pages"
      data-tip="Show in the plan"
      disabled={placed.first_page > desk.issue.printed_pages()}
      on.click={workspace.show_page(placed.first_page, item.id)}
    >
      {page_range(desk.draft, placed.first_page, placed.last_page())}
    </button>
    <button
      class="ghost icon small"
      aria-label="Edit {item.title}"
      on.click={workspace.edit_item(item)}
    >
      <Icon name={icons.pencil}/>
    </button>
  </div>
}

view Marks(placed: Placed) {
  item = placed.item

  <span class="marks">
    match item.kind {
      :chapter => <span>{item.pages.with_noun("page", "pages")}</span>
      else => <span class="kind">{item.kind.name}</span>
    }
    if item.kind.has_pin() and item.is_pinned {
      <span class="pinned"><Icon name={icons.pin}/>"pinned"</span>
    }
    if placed.faults.has(:wrong_paper) {
      <span class="fault"><Icon name={icons.palette}/>"wrong paper"</span>
    } else if item.color_pages > 0 {
      <span><i class="swatch" data-paper="color"></i>"color"</span>
    }
    if placed.is_split() {
      <span class="fault"><Icon name={icons.scissors}/>"split"</span>
    } else if not item.pictures.is_empty() {
      <span
        role="img"
        aria-label={item.pictures.size.with_noun("two-page picture", "two-page pictures")}
      >
        <Icon name={icons.book_open}/>"{item.pictures.size}"
      </span>
    }
    if placed.last_page() > desk.issue.printed_pages() { <span class="fault">"doesn't fit"</span> }
  </span>
}
