// The contents list, which has the chapters and features but not the advertisements.
import ./bundle { Paper, papers_of }
import ./issue { Issue }
import ./item { Item }
import ./layout { lay_out, pages_before }
import ./lineup { Placed, lineup_of }
import ./standing { draft_line }

// `folio` is none for an item that starts past the last printed page. `opens_in_color` is true only
// if the color will really print.
pub data Entry { item: Item, folio: Int?, opens_in_color: Bool }

pub fn contents_of(issue: Issue) -> List<Entry> {
  claim result.map(entry => entry.item)
    == issue.items.filter(item => item.kind is :chapter | :feature)

  claim every entry in result {
    any at in 0..issue.items.size { leads_to(entry, issue, at) and tells_color(entry, issue, at) }
  }

  var entries = List<Entry>()
  for placed in lineup_of(issue) {
    if placed.item.kind is :chapter | :feature { entries.push(entry_for(placed, issue)) }
  }

  entries
}

// A reader who turns to the entry's page finds its item's first page there. It has no page only if
// the paper has run out by then.
spec fn leads_to(entry: Entry, issue: Issue, at: Size) -> Bool {
  pages = lay_out(issue)
  entry.item == issue.items[at] and match entry.folio {
    some(folio) => pages.get(folio - issue.first_page_number) is some(page)
      and page.folio == folio
      and page.holds == :part(at, 1)
    none => pages_before(issue.items, at) >= pages.size
  }
}

// The entry promises color just when its item has some, and all of that is on color paper.
spec fn tells_color(entry: Entry, issue: Issue, at: Size) -> Bool {
  (before, count) = (pages_before(issue.items, at), issue.items[at].color_pages)
  papers = papers_of(issue.bundles)
  is_printed = every number in before + 1..before + 1 + count {
    papers.get(number - 1) == Paper.color
  }

  entry.opens_in_color == (count > 0 and is_printed)
}

fn entry_for(placed: Placed, issue: Issue) -> Entry {
  is_printed = placed.first_page <= issue.printed_pages()
  Entry {
    item: placed.item,
    folio: if is_printed { issue.folio(placed.first_page) } else { none },
    opens_in_color: placed.item.color_pages > 0 and not placed.faults.has(:wrong_paper),
  }
}

pub fn Entry.page_text(self) -> Text {
  if @folio is some(folio) { "{folio}" } else { "—" }
}

// The issue's name, any draft line, and then a line for each entry, with tabs between its columns.
pub fn contents_text(issue: Issue) -> Text {
  var text = "{as_cell(issue.name)}\n"
  if draft_line(issue) is some(line) { text += "{line}\n" }
  for entry in contents_of(issue) {
    note = if entry.opens_in_color { "\tColor" } else { "" }
    text += "{entry.page_text()}\t{as_cell(entry.item.title)}\t{as_cell(entry.item.author)}{note}\n"
  }

  text
}

// A tab can be pasted into a field, and a file can have line breaks. The page shows both as spaces.
fn as_cell(text: Str) -> Text {
  text.replace("\t", " ").replace("\n", " ").replace("\r", " ")
}
