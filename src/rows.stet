// Finds the rows. A row is a line of faces that stand side by side and look the same way, so a run
// of double-sided cases is two rows.
import ./floor { Face, Floor }

// The faces are from left to right, as seen from the front.
pub data Row { faces: List<Face> } where not faces.is_empty()

fn row_from(floor: Floor, leftmost: Face) -> Row {
  var faces = List<Face>(), face = leftmost
  while floor.has_face(face) {
    faces.push(face)
    face = face.on_right()
  }

  Row { faces }
}

// Returns the rows in the order that the path reaches them, and then any others from the
// north-west.
pub fn find(floor: Floor, turn_of: Map<Face, Size>) -> List<Row> {
  leftmost = floor.faces().filter(face => not floor.has_face(face.on_left()))
  leftmost.map(face => row_from(floor, face)).sorted_by(row => {
    first_turn = row.faces.filter_map(face => turn_of.get(face)).min() else turn_of.size
    start = row.faces[0]
    (first_turn, start.square.y, start.square.x, Int(start.direction))
  })
}

// Writes positions as people count them, with runs joined: [0, 1, 2, 4] is "1-3, 5".
pub fn numbers(positions: [Size]) -> Text {
  var runs = List<(Int, Int)>()
  for position in positions.sorted() {
    if runs.last() is some((first, last)) and last == position {
      runs[runs.size - 1] = (first, position + 1)
    } else {
      runs.push((position + 1, position + 1))
    }
  }

  runs.map(((first, last)) => if first == last { "{first}" } else { "{first}-{last}" }).join(", ")
}
