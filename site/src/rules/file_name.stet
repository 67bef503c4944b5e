// What a downloaded issue's file is called.
import unicode

const max_characters = 50

// This only matters for characters that have many parts, such as the emoji of a family.
const max_bytes = 215

pub fn file_name_for(issue_name: Str) -> Text {
  // A disk allows a name 255 bytes, and a browser that needs more saves nothing. Chromium adds 11
  // while it's downloading, and up to 24 to tell the file from earlier copies.
  claim result.size + 11 + 24 <= 255
  claim result.ends_with(".json")

  var name = unicode.first_graphemes(issue_name, max_characters)
  name = name[..unicode.grapheme_start(name, max_bytes)]

  // The browser drops the dots that a name begins with, and mustn't reach the one in ".json".
  if name.bytes.all(byte => byte == '.') { return "issue.json" }

  "{name}.json"
}
