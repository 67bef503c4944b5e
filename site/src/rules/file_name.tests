const family = "👨\u{200d}👩\u{200d}👧\u{200d}👦"

test "a file has the first 50 characters of the issue's name" {
  (character, count) = (each("a", "漫", "𠮷", "e\u{301}"), each(1, 50, 51, 300))
  expect file_name_for(character.repeat(count)) == "{character.repeat(min(count, 50))}.json"
}

test "a character that has several parts is kept whole, or left out" {
  expect file_name_for("{"漫".repeat(49)}{family}画") == "{"漫".repeat(49)}{family}.json"
  expect file_name_for(family.repeat(50)) == "{family.repeat(8)}.json"
}

test "a name that leaves nothing to call the file by gives issue.json" {
  expect file_name_for(each("", ".", "...", "a{"\u{301}".repeat(200)}")) == "issue.json"
}

test "any other file is named with the start of the issue's name" (name: Text) {
  file_name = file_name_for(name)
  expect file_name == "issue.json" or name.starts_with(file_name.trim_suffix(".json"))
}
