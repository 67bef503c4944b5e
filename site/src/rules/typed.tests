fn full_width(number: Int) -> Text {
  var text = ""
  for digit in "{number}".bytes { text.push_char(Char(0xff10 + Int(digit) - 0x30)) }

  text
}

test "a first page number is any from 1 to 999, in either kind of digits" {
  for number in 0..=1100 {
    expected: Int? = if 1 <= number <= 999 { number } else { none }
    for typed in ["{number}", full_width(number), " {number}\u{3000}", "0{full_width(number)}"] {
      expect read_first_page_number(typed) == expected
    }
  }
}

test "nothing else is a first page number" {
  typed =
    each("", " ", "2.5", "3.0", "three", "三", "-3", "+2", "1e2", "1 2", "18446744073709551619")
  expect read_first_page_number(typed) is none
}
