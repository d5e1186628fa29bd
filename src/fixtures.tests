// The plan that most of the fixed examples start from.
import ./collection { Length }
import ./floor { Face }
import ./grid { Square }
import ./plan { Plan }
import ./sketch { plan_of, sketch, walk }

// Two rows of three cases along one wall, with subjects of these lengths that are named A, B and C.
pub fn two_rows(lengths: [Length]) -> Plan {
  var floor = sketch(["vvv.vvv.", "........", "........", "........"])
  walk(edit floor, 0, 1, "eeeeee")
  plan_of(floor, List.filled_by(lengths.size, at => (["A", "B", "C"][at], lengths[at])))
}

// The face of a case in `two_rows`, by its column as it's numbered on the screen.
pub fn south(column: Int) -> Face {
  Face { square: Square { x: column - 1, y: 0 }, direction: :south }
}
