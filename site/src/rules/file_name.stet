// What a downloaded issue's file is called.

// A disk allows a file's name 255 bytes, and a browser that needs more saves nothing. Chromium adds
// 11 to a name while it's downloading, and up to 24 to tell it from earlier copies.
pub fn file_name_for(issue_name: Str) -> Text {
  claim result.size + 11 + 24 <= 255
  claim result.ends_with(".json")

  name = if issue_name.is_empty() { "issue" } else { issue_name }
  "{name}.json"
}
