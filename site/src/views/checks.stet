// What's wrong with the issue, and what would put it right.
import icons { Icon }
import ../advisor
import ./ad_moves { AdMoves }
import ../desk
import ../rules/bundle { papers_of, size_for }
import ./bundles { add_bundle }
import ../rules/standing { is_passed, standing_of }
import ../rules/wording { explain, name_fault, name_pages }
import ./legend { Legend }
import ./swaps { Swaps }
import ../workspace

pub view Checks() {
  <section class="sidebar" aria-labelledby="verdict">
    <header>
      <Verdict/>
    </header>
    <div class="scrolls checks" tabindex="-1">
      if desk.draft.pages_over() > 0 { <TooLong/> }
      if desk.issue.pages_over() == 0 and not advisor.problems.is_empty() {
        <AdMoves/>
        if not advisor.problems_left.is_empty() { <Swaps/> }
      }
      if is_passed(desk.draft) { <Passed/> }
      <ProblemList/>
      <EmptyPages/>
      <Legend/>
    </div>
  </section>
}

view Verdict() {
  live printed = desk.draft.printed_pages()
  live empty = desk.empty_pages.size
  live standing = standing_of(desk.draft)

  <hgroup role="status">
    <h2 id="verdict" class.faulty={@standing is :faulty(_)}>{@standing.heading()}</h2>
    <p id="totals">
      "{@printed.with_noun("page", "pages")} printed: {@printed - @empty} filled, {@empty} empty"
    </p>
  </hgroup>
}

view Passed() {
  <div class="passed">
    <span class="stamp" aria-hidden="true">"Passed"</span>
    <p>"Everything fits, every picture faces, and all color is on color paper."</p>
    <button class="primary" on.click={workspace.open(:contents)}>"See the contents"</button>
  </div>
}

view EmptyPages() {
  first = desk.empty_pages.first() else return

  <p class="detail" id="empty-pages">
    "Nothing is printed on "
    <button class="link" on.click={workspace.show_page(first, none)}>
      {name_pages(desk.draft, desk.empty_pages)}
    </button>
    "."
  </p>
}

view TooLong() {
  size = size_for(desk.draft.pages_over())

  <div class="alert danger" id="too-long">
    <p>
      <strong>"{desk.draft.pages_over().with_noun("page", "pages")} too long. "</strong>
      "Take something out, or print more pages. No ads are proposed until it fits."
    </p>
    <button class="primary" on.click={add_bundle(size, :white)}>"Add a bundle of {size}"</button>
  </div>
}

view ProblemList() {
  live papers = papers_of(desk.draft.bundles)

  <ul class="problems">
    for placed in desk.lineup key placed.item.id {
      for at, fault in placed.faults key at {
        page = placed.page_of(fault)
        <li>
          <button
            class="plain problem"
            on.click={workspace.show_page(min(page, @papers.size), placed.item.id)}
          >
            <span class="sign">
              if fault == :wrong_paper {
                <Icon name={icons.palette}/>
              } else {
                <Icon name={icons.scissors}/>
              }
            </span>
            <strong>{placed.item.title}</strong>
            <span class="detail">
              <b>"{name_fault(fault)}. "</b>{explain(desk.draft, placed, fault, @papers)}
            </span>
          </button>
        </li>
      }
    }
  </ul>
}
