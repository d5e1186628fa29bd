// Builds floors for tests from little pictures.
import ./collection { Length, Subject, SubjectName }
import ./floor { Case, Floor, Shelving }
import ./grid { Direction, Room, RoomSide, Square }
import ./plan { Plan }
import ./settings { GrowthPercent, Settings }

// An arrowhead is a single-sided case that faces that way. = and | are double-sided.
table case_for(mark: u8) -> (Direction, Bool)? {
  '^'  => (:north, false)
  '>'  => (:east, false)
  'v'  => (:south, false)
  '<'  => (:west, false)
  '='  => (:south, true)
  '|'  => (:east, true)
  else => none
}

pub fn sketch(rows: [Str]) -> Floor {
  var floor = Floor.new(Room { width: RoomSide(rows[0].size), depth: RoomSide(rows.size) })
  for y, row in rows {
    for x, mark in row.bytes {
      (facing, is_double_sided) = case_for(mark) else continue
      floor.place(Square { x, y }, Case { facing, is_double_sided })
    }
  }

  floor
}

// Draws the path from a square, by moves such as "eesw".
pub fn walk(edit floor: Floor, x: Int, y: Int, moves: Str) {
  var at = Square { x, y }
  expect floor.extend_path(at)
  for move in moves.bytes {
    at = at.step(Direction.all["nesw".find(move) else panic("that isn't a direction")])
    expect floor.extend_path(at)
  }
}

// With the default shelving and settings, a shelf takes 72 cm and a face 432.
pub fn plan_of(floor: Floor, subjects: [(Str, Length)]) -> Plan {
  Plan {
    floor,
    subjects: subjects.map(((name, length)) => Subject { name: SubjectName(name), length }),
  }
}

// A generated floor is small, so that cases and steps often meet.
pub type Spot = Int where 0 <= it < 30

pub type Amount = Int where 0 <= it <= 1000
pub type LowHeight = Int where 0 <= it <= 250

pub data Scatter {
  cases: List<(Spot, Direction, Bool, Shelving)>,
  strokes: List<(Spot, List<Direction>)>,
  subjects: List<(Amount, Bool)>,
  growth_percent: GrowthPercent,
  childrens_height: LowHeight,
}

fn square_of(spot: Spot) -> Square { Square { x: spot % 6, y: spot / 6 } }

pub fn Scatter.floor(self) -> Floor {
  var floor = Floor.new(Room { width: 6, depth: 5 })
  for (spot, facing, is_double_sided, shelving) in @cases {
    floor.place(square_of(spot), Case { facing, is_double_sided, shelving })
  }

  for (spot, moves) in @strokes {
    var at = square_of(spot)
    _ = floor.extend_path(at)
    for move in moves {
      if floor.extend_path(at.step(move)) { at = at.step(move) }
    }
  }

  floor
}

pub fn Scatter.plan(self) -> Plan {
  var subjects = List<Subject>()
  for at, (length, is_childrens) in @subjects {
    subjects.push(Subject { name: "Subject {at}", length, is_childrens })
  }

  settings = Settings { growth_percent: @growth_percent, childrens_height: @childrens_height }
  Plan { floor: @floor(), subjects, settings }
}
