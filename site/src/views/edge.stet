// The whole magazine in one strip, like its cut edge, with a flag over each problem.
import ../rules/bundle { printed_before }
import ../rules/issue { Issue }
import ../rules/lineup { lineup_of }
import ../rules/wording { page_range }
import ../workspace

pub view Edge(issue: Issue) {
  <div class="edge">
    for at, bundle in issue.bundles {
      first = printed_before(issue.bundles, at) + 1
      pages = page_range(issue, first, first + bundle.pages - 1)
      label = "Bundle {at + 1}: {bundle.paper.label}, pages {pages}"
      <button
        class="plain"
        data-paper={bundle.paper}
        style.flex-grow={bundle.pages}
        aria-label={label}
        data-tip={label}
        on.click={workspace.show_page(first, none)}
      >
        if bundle.paper != :color { "{at + 1}" }
      </button>
    }
    <Flags issue={issue}/>
  </div>
}

view Flags(issue: Issue) {
  live total = issue.printed_pages()
  live pages =
    lineup_of(issue).flat_map(placed => placed.faults.map(fault => placed.page_of(fault)))

  for at, page in @pages key at {
    if page <= @total {
      <i class="flag" style.right="{(F64(page) - 0.5) * 100.0 / F64(@total)}%"></i>
    }
  }
}
