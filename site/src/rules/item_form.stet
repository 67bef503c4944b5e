// What has been typed about an item, and whether that makes one.
import unicode
import ./item { Item, Kind, PageCount, max_item_pages, pictures_fit }
import ./typed { read_number }

pub data ItemForm {
  kind: Kind,
  title: Text,
  author: Text,
  pages: Text,
  color_pages: Text,
  pictures: List<PageCount>,
  is_pinned: Bool,
}

pub data Mistake { message: Text }

pub fn form_for(item: Item) -> ItemForm {
  ItemForm {
    kind: item.kind,
    title: item.title,
    author: item.author,
    pages: "{item.pages}",
    color_pages: "{item.color_pages}",
    pictures: item.pictures,
    is_pinned: item.is_pinned,
  }
}

pub fn ItemForm.page_count(self) -> PageCount? { PageCount.of(try read_number(@pages)) }

// A page can be in only one picture, so a new one takes the place of any that it overlaps.
pub fn ItemForm.set_picture(edit self, first: PageCount, is_picture: Bool) {
  @pictures.retain(other => (other - first).abs() > 1)
  if is_picture { @pictures.push(first) }
  @pictures.sort()
}

// Fields that the form hides for this kind of item are ignored.
pub fn ItemForm.item(self, id: Int) -> Item fails Mistake {
  title = unicode.trim(@title)
  if title.is_empty() { fail Mistake { message: "Give it a title." } }
  pages = @page_count() else fail Mistake {
    message: "The page count has to be a whole number from 1 to {max_item_pages}.",
  }

  if @kind == :empty { return Item { id, kind: :empty, title, pages } }

  color_pages = if @color_pages.is_blank() {
    0
  } else {
    read_number(@color_pages) else fail color_mistake(pages)
  }

  if not (0 <= color_pages <= pages) { fail color_mistake(pages) }
  if not pictures_fit(@pictures, pages) {
    fail Mistake { message: "A picture runs past page {pages}. Turn it off, or add pages." }
  }

  Item {
    id,
    kind: @kind,
    title,
    author: if @kind == :chapter { unicode.trim(@author) } else { "" },
    pages,
    color_pages,
    pictures: @pictures,
    is_pinned: @kind.has_pin() and @is_pinned,
  }
}

// Names whatever the form has that the chosen kind can't.
pub fn ItemForm.warning(self) -> Text? {
  var dropped = List<Text>()
  if @kind != :chapter and not unicode.trim(@author).is_empty() { dropped.push("author") }
  if @kind == :empty {
    if not @color_pages.is_blank() and read_number(@color_pages) != 0 { dropped.push("color") }
    if not @pictures.is_empty() { dropped.push("pictures") }
  }

  if @is_pinned and not @kind.has_pin() { dropped.push("pin") }

  last = try dropped.pop()
  names = if dropped.is_empty() { last } else { "{dropped.join(", ")} and {last}" }
  "Its {names} will be dropped."
}

fn color_mistake(pages: Int) -> Mistake {
  Mistake { message: "Color pages has to be a whole number from 0 to {pages}." }
}
