// The subjects, and how much shelf each one fills.
import unicode
import ./floor { Face }

// Lengths are whole centimetres. The limit of 1,000 km, which is more than a national library has,
// only keeps totals from overflowing.
pub const max_length = 100_000_000

pub type Length = Int where 0 <= it <= max_length

type Metres = Decimal(2)

pub fn parse_metres(text: Str) -> Length? { Length.of((try Metres.read(text)).units) }

pub fn metres(centimetres: Int) -> Text {
  Metres.units(centimetres).text().without_trailing_zeros()
}

test "a length reads back as it's shown" (length: Length) {
  expect parse_metres(metres(length)) == length
}

// A name goes on a printed sign, so it can't hold a line break or an escape code.
pub type SubjectName = Text
  where is_printable_name(it), "must have some text, and no control characters"

fn is_printable_name(text: Str) -> Bool {
  not unicode.trim(text).is_empty() and text.chars.all(char => not char.is_unsafe_to_print())
}

// Where a subject begins, after the one before it.
pub table Start | title: Str {
  straight_on   | "straight on"
  new_shelf     | "new shelf"
  new_case      | "new case"
  new_row       | "new row"
}

pub data Subject {
  name: SubjectName,
  length: Length,
  is_childrens: Bool = false,
  start: Start = :straight_on,
  // While this works, the subject starts at the top of that face, whatever its start.
  pin: Face? = none,
}
