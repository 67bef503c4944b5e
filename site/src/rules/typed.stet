// Reads the numbers that an editor types.
import unicode
import ./issue { FirstPageNumber }

pub fn read_number(typed: Str) -> Int? { with_plain_digits(typed).to_int() }

// A sign is refused, since "+2" may be meant as two more than it is now.
pub fn read_first_page_number(typed: Str) -> FirstPageNumber? {
  FirstPageNumber.of(try with_plain_digits(typed).parse_digits(10))
}

// A Japanese keyboard often types full-width digits.
fn with_plain_digits(typed: Str) -> Text {
  var plain: Text = unicode.trim(typed)
  for digit, wide in ["０", "１", "２", "３", "４", "５", "６", "７", "８", "９"] {
    plain = plain.replace(wide, "{digit}")
  }

  plain
}
