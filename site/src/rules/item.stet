// The things that take up pages in a magazine.

// A weekly's longest chapters have about 60 pages. The limit keeps a slip of the finger, or a
// damaged file, from asking the browser to draw millions.
pub const max_item_pages = 120

pub type PageCount = Int where 1 <= it <= max_item_pages

// An item of the kind `empty` holds pages open, as for a chapter that hasn't come in.
pub table Kind | label: Str {
  chapter      | "Chapter"
  ad           | "Advertisement"
  feature      | "Feature"
  empty        | "Empty pages"
}

// An item's own pages count from 1. The first `color_pages` of them are in color, and `pictures`
// has the first page of each two-page picture.
pub data Item {
  key id: Int = 0,
  kind: Kind,
  title: Text,
  author: Text = "",
  pages: PageCount,
  color_pages: Int = 0,
  pictures: List<PageCount> = [],
  is_pinned: Bool = false,
} where 0 <= color_pages <= pages and pictures_fit(pictures, pages)

// Whether the pictures are in order, share no page, and have both halves inside the item.
pub fn pictures_fit(pictures: [PageCount], pages: Int) -> Bool {
  for at in 1..pictures.size {
    if pictures[at] < pictures[at - 1] + 2 { return false }
  }

  pictures.all(first => first < pages)
}

// Two pictures that start an odd number of pages apart can't both face, wherever the item goes.
pub fn Item.has_clashing_pictures(self) -> Bool {
  @pictures.any(first => first % 2 == 0) and @pictures.any(first => first % 2 == 1)
}

// With no color and no pictures, an item has no problem on any page.
pub fn Item.fits_anywhere(self) -> Bool { @color_pages == 0 and @pictures.is_empty() }

// Only a chapter or an advertisement can be pinned.
pub table Kind.has_pin(self) -> Bool {
  :chapter or :ad => true
  _               => false
}

pub fn Item.is_movable(self) -> Bool {
  claim result == (@kind == :ad and not @is_pinned)

  @kind == :ad and not @is_pinned
}
