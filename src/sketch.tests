// Builds floors and plans for tests from little pictures.
import ./collection { Length, Subject, SubjectName }
import ./floor { Case, Floor }
import ./grid { Direction, Room, RoomSide, Square }
import ./plan { Plan }

// An arrowhead is a single-sided case that faces that way. = and | are double-sided.
table case_for(mark: u8) -> (Direction, Bool)? {
  '^'  => (:north, false)
  '>'  => (:east, false)
  'v'  => (:south, false)
  '<'  => (:west, false)
  '='  => (:south, true)
  '|'  => (:east, true)
  else => none
}

pub fn sketch(rows: [Str]) -> Floor {
  var floor = Floor.new(Room { width: RoomSide(rows[0].size), depth: RoomSide(rows.size) })
  for y, row in rows {
    for x, mark in row.bytes {
      (facing, is_double_sided) = case_for(mark) else continue
      floor.place(Square { x, y }, Case { facing, is_double_sided })
    }
  }

  floor
}

// Draws the path from a square, by moves such as "eesw".
pub fn walk(edit floor: Floor, x: Int, y: Int, moves: Str) {
  var at = Square { x, y }
  expect floor.extend_path(at)
  for move in moves.bytes {
    at = at.step(Direction.all["nesw".find(move) else panic("that isn't a direction")])
    expect floor.extend_path(at)
  }
}

// With the default shelving and settings, a shelf takes 72 cm and a face 432.
pub fn plan_of(floor: Floor, subjects: [(Str, Length)]) -> Plan {
  Plan {
    floor,
    subjects: subjects.map(((name, length)) => Subject { name: SubjectName(name), length }),
  }
}
