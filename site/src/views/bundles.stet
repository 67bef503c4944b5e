// The bundles that the printer will bind, in order from the front.
import icons { Icon }
import extra/sortable { Sortable }
import widgets/toasts
import ../desk
import ../rules/bundle { Bundle, BundleSize, Paper, printed_before, sizes }
import ../rules/issue { max_bundles }
import ../rules/wording { page_range }
import ./first_page { FirstPageField }

pub view Bundles() {
  <div class="bundles">
    <p class="muted">
      "The printer binds these together, from the front of the magazine to the back. Only color paper takes color. Drag a bundle to bind it somewhere else."
    </p>
    <FirstPageField/>
    <Sortable
      items={desk.issue.bundles}
      id={one => one.id}
      name={one => "{one.pages} pages of {one.paper.label}"}
      label="Bundles"
      on.move={desk.change(it => it.move_bundle(value.id, value.to.index))}
    >
      view row(one) { <BundleRow shown={one}/> }
    </Sortable>
    <footer class="row">
      <button on.click={add_bundle(32, :white)}><Icon name={icons.plus}/>"Add newsprint"</button>
      <button on.click={add_bundle(4, :color)}><Icon name={icons.plus}/>"Add color paper"</button>
      <strong class="end" id="bundle-total">
        "{desk.issue.printed_pages()} pages, for a lineup of {desk.issue.ordered_pages()}"
      </strong>
    </footer>
  </div>
}

view BundleRow(shown: Bundle) {
  at = desk.issue.bundles.find_where(other => other.id == shown.id) else return
  before = printed_before(desk.issue.bundles, at)

  <div class="bundle">
    <i class="sheets" data-paper={shown.paper}></i>
    <div class="about">
      <strong>"Bundle {at + 1}"</strong>
      <small>{page_range(desk.issue, before + 1, before + shown.pages)}</small>
    </div>
    <div class="choices">
      <select
        aria-label="Size of bundle {at + 1}"
        value={shown.pages}
        on.change={update(Bundle { ..shown, pages: value })}
      >
        for size in sizes { <option value="{size}">"{size} pages"</option> }
      </select>
      <select
        aria-label="Paper of bundle {at + 1}"
        value={shown.paper}
        on.change={update(Bundle { ..shown, paper: value })}
      >
        for paper in Paper.all { <option value={paper.name}>{paper.label}</option> }
      </select>
    </div>
    <button
      class="ghost icon"
      aria-label="Remove bundle {at + 1}"
      on.click={desk.change(it => it.remove_bundle(shown.id))}
    >
      <Icon name={icons.x}/>
    </button>
  </div>
}

fn update(changed: Bundle) { desk.change(it => it.update_bundle(changed)) }

pub fn add_bundle(pages: BundleSize, paper: Paper) {
  desk.change(it => it.add_bundle(Bundle { pages, paper })) catch _ {
    toasts.show("An issue can have at most {max_bundles} bundles.", kind: :error)
  }
}
