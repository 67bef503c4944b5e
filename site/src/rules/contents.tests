import ./helpers { chapter, issue_of, newsprint }

test "a tab that's pasted into a title doesn't start another column" {
  issue = issue_of([Item { ..chapter("Ronin\tPart 2", 4), author: "Oda" }], [newsprint(4)])
  expect contents_text(issue) == "Test Weekly\n1\tRonin Part 2\tOda\n"
}

table Piece       | spelling: Str {
  word            | "話"
  space           | " "
  tab             | "\t"
  line_feed       | "\n"
  carriage_return | "\r"
}

fn spell(pieces: [Piece]) -> Text { pieces.map(piece => piece.spelling).join("") }

test "whatever the words, the text has a line for each entry and a column for each field" (
  name: List<Piece>,
  title: List<Piece>,
  author: List<Piece>,
) {
  var issue = issue_of([Item { ..chapter(spell(title), 4), author: spell(author) }], [newsprint(4)])
  issue.name = spell(name)
  rows = contents_text(issue).replace("\r", "\n").lines().map(line => line.split('\t').list())
  expect rows.map(row => row.map(cell => cell.char_count()))
    == [[name.size], [1, title.size, author.size]]
}
