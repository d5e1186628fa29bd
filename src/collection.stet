// The subjects, and how much shelf each one fills.
import unicode

// Lengths are whole centimetres. The limit of 1,000 km, which is more than a national library has,
// only keeps totals from overflowing.
pub const max_length = 100_000_000

pub type Length = Int where 0 <= it <= max_length

// A name goes on a printed sign, so it can't hold a line break or an escape code.
pub type SubjectName = Text
  where is_printable_name(it), "must have some text, and no control characters"

fn is_printable_name(text: Str) -> Bool {
  not unicode.trim(text).is_empty()
    and text.chars.all(char => char >= ' ' and not char.is_unsafe_to_print())
}

pub data Subject { name: SubjectName, length: Length, is_childrens: Bool = false }
