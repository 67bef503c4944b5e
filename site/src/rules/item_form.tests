import ./helpers { ItemRecipe, chapter }

const example = Item {
  kind: :chapter,
  title: "A",
  author: "B",
  pages: 19,
  color_pages: 3,
  pictures: [2, 18],
}

test "a form that's left alone gives the same item" { expect form_for(example).item(0) == example }

test "full-width digits are numbers" {
  expect ItemForm { ..form_for(example), pages: "２１　" }.item(0).pages == 21
}

test "numbers that make no sense are refused" {
  typed = each("-1", "2.5", "two", "121", "1 9")
  expect ItemForm { ..form_for(chapter("A", 19)), pages: typed }.item(0) fails Mistake { .. }
  expect ItemForm { ..form_for(example), color_pages: typed }.item(0) fails Mistake { .. }
}

test "a new picture replaces those that it overlaps" {
  var form = form_for(chapter("A", 9, pictures: [1, 3, 7]))
  form.set_picture(2, true)
  expect form.pictures == [2, 7]
  form.set_picture(7, false)
  expect form.pictures == [2]
}

test "empty pages have no color or pictures" {
  expect ItemForm { ..form_for(example), kind: :empty }.item(0)
    == Item { kind: :empty, title: "A", pages: 19 }
}

test "a pin is kept for a chapter or an advertisement, and nothing else" {
  (kind, is_kept): (Kind, Bool) =
    each((:chapter, true), (:ad, true), (:feature, false), (:empty, false))
  expect ItemForm { ..form_for(example), kind, is_pinned: true }.item(0).is_pinned == is_kept
}

test "the warning names just what empty pages drop, and nothing for a chapter" {
  (author, color_pages, pictures, warning): (Text, Text, List<PageCount>, Text?) = each(
    ("B", "3", [2], "Its author, color and pictures will be dropped."),
    ("B", "３", [], "Its author and color will be dropped."),
    ("B", "0", [2], "Its author and pictures will be dropped."),
    ("", "3", [2], "Its color and pictures will be dropped."),
    ("B", "", [], "Its author will be dropped."),
    ("", "3", [], "Its color will be dropped."),
    ("", "0", [2], "Its pictures will be dropped."),
    ("\u{3000}", "０", [], none),
  )
  form = ItemForm { ..form_for(example), author, color_pages, pictures }
  expect ItemForm { ..form, kind: :empty }.warning() == warning
  expect form.warning() is none
}

// Whole items are compared, so this also covers any field that's added later.
test "saving as any kind drops just what the form named, in order" (recipe: ItemRecipe) {
  (author, is_pinned) = (each("", "B"), each(false, true))
  opened = Item { ..recipe.item(), id: 7, author, is_pinned }
  form = ItemForm { ..form_for(opened), kind: each(Kind.all) }
  said = form.warning()?.trim_prefix("Its ").trim_suffix(" will be dropped.") else ""
  named = said.replace(" and ", ", ").split_text(", ").filter(name => not name.is_empty())

  var left = Item { ..opened, kind: form.kind }
  for name in named {
    before = copy left
    match name {
      "author" => left.author = ""
      "color" => left.color_pages = 0
      "pictures" => left.pictures = []
      "pin" => left.is_pinned = false
      else => panic("the form named something else")
    }

    expect left != before
  }

  expect form.item(7) == left
  expect named == ["author", "color", "pictures", "pin"].filter(name => named.has(name))
}
