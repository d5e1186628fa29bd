// Builds floors for tests from little pictures.
import ./floor { Case, Floor }
import ./grid { Direction, Room, RoomSide, Square }

// An arrowhead is a single-sided case that faces that way. = and | are double-sided.
table case_for(mark: u8) -> (Direction, Bool)? {
  '^'  => (:north, false)
  '>'  => (:east, false)
  'v'  => (:south, false)
  '<'  => (:west, false)
  '='  => (:south, true)
  '|'  => (:east, true)
  else => none
}

pub fn sketch(rows: [Str]) -> Floor {
  var floor = Floor.new(Room { width: RoomSide(rows[0].size), depth: RoomSide(rows.size) })
  for y, row in rows {
    for x, mark in row.bytes {
      (facing, is_double_sided) = case_for(mark) else continue
      floor.place(Square { x, y }, Case { facing, is_double_sided })
    }
  }

  floor
}

// Draws the path from a square, by moves such as "eesw".
pub fn walk(edit floor: Floor, x: Int, y: Int, moves: Str) {
  var at = Square { x, y }
  expect floor.extend_path(at)
  for move in moves.bytes {
    at = at.step(Direction.all["nesw".find(move) else panic("that isn't a direction")])
    expect floor.extend_path(at)
  }
}

// A generated floor is small, so that cases and steps often meet.
pub type Spot = Int where 0 <= it < 30

pub data Scatter { cases: List<(Spot, Direction, Bool)>, strokes: List<(Spot, List<Direction>)> }

fn square_of(spot: Spot) -> Square { Square { x: spot % 6, y: spot / 6 } }

pub fn Scatter.floor(self) -> Floor {
  var floor = Floor.new(Room { width: 6, depth: 5 })
  for (spot, facing, is_double_sided) in @cases {
    floor.place(square_of(spot), Case { facing, is_double_sided })
  }

  for (spot, moves) in @strokes {
    var at = square_of(spot)
    _ = floor.extend_path(at)
    for move in moves {
      if floor.extend_path(at.step(move)) { at = at.step(move) }
    }
  }

  floor
}
