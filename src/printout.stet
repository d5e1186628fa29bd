// Tells the files that a printout may replace from those that hold something else.
import ./floor { Face }
import ./grid { Direction, Square }
import ./shelf_list
import ./signs

pub type Kind = signs | shelf_list

// With no rows, or no faces on the path, a printout is just its summary.
const nothing_shelved = "Shelved: 0 m"

const not_digits = ascii_set_where(byte => not byte.is_digit())

// Rows, cases and squares are all counted from 1.
fn counts_in(line: Str) -> List<Int> {
  line.split_in(not_digits).filter_map(digits => digits.to_int()).filter(count => count > 0)
}

fn faces_at(across: Int, down: Int) -> List<Face> {
  Direction.all.map(direction => Face { square: Square { x: across - 1, y: down - 1 }, direction })
}

// Writes the line again from its numbers, to see if it comes out the same.
fn Kind.can_begin_with(self, line: Str) -> Bool {
  match (self, counts_in(line)) {
    (:signs, [across, down]) => faces_at(across, down).any(face => line == signs.caption(face))
    (:shelf_list, [row, case, across, down]) =>
      faces_at(across, down).any(face => line == shelf_list.caption(row, case, face))
    else => line == nothing_shelved
  }
}

pub fn Kind.may_replace(self, contents: [u8]) -> Bool {
  if contents.is_empty() { return true }
  line = contents.cut('\n').0.utf8() else return false
  @can_begin_with(line.trim_suffix("\r"))
}

test "numbers are those that a printout would have, however large the room" {
  expect Kind.shelf_list.may_replace("Row 9900, case 100, at 100,100 west")
  expect Kind.signs.may_replace("For the left end, at 100,10, of the row that faces east:\r\n")
  row = each("0", "01", "-1", "+1", "", "9".repeat(30))
  expect not Kind.shelf_list.may_replace("Row {row}, case 1, at 1,1 south\n")
}

test "a summary is only a first line if nothing is shelved" {
  kind = each(Kind.all)
  expect kind.may_replace("Shelved: 0 m\r\nOverflow: 2 m\r\n")
  expect not kind.may_replace(each("Shelved: 2 m\n", "Shelved: 0 m\r\r\n", "\nShelved: 0 m", "\n"))
}
