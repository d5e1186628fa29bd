// The floor is a grid of squares, each a metre across. North is at the top of the screen.

// The cases are in clockwise order.
pub table Direction | dx: Int | dy: Int {
  north             | 0       | -1
  east              | 1       | 0
  south             | 0       | 1
  west              | -1      | 0
}

// Returns the direction after this many quarter turns clockwise.
pub fn Direction.turned(self, quarters: u8) -> Direction {
  Direction.all[(Int(self) + Int(quarters)) % 4]
}

pub fn Direction.right(self) -> Direction { @turned(1) }
pub fn Direction.opposite(self) -> Direction { @turned(2) }
pub fn Direction.left(self) -> Direction { @turned(3) }

// (0, 0) is the north-west corner.
pub data Square { x: Int, y: Int }

pub fn Square.step(self, direction: Direction) -> Square {
  Square { x: @x + direction.dx, y: @y + direction.dy }
}

// Returns none unless the other square is next to this one.
pub fn Square.direction_to(self, other: Square) -> Direction? {
  for direction in Direction.all {
    if @step(direction) == other { return direction }
  }

  none
}

// People count from 1.
pub fn Square.label(self) -> Text { "{@x + 1},{@y + 1}" }

// The search for leaps keeps a number for each square, so a room has to have some limit. A hectare
// is many times the floor of a branch library.
pub const max_room_side = 100

pub type RoomSide = Int where 1 <= it <= max_room_side

// The default fills a terminal of 80 by 24.
pub data Room { width: RoomSide = 13, depth: RoomSide = 9 }

pub fn Room.has(self, square: Square) -> Bool { 0 <= square.x < @width and 0 <= square.y < @depth }

pub fn Room.nearest(self, square: Square) -> Square {
  Square { x: square.x.clamp(0, @width - 1), y: square.y.clamp(0, @depth - 1) }
}

expect Direction.west.right() == :north and Direction.north.left() == :west
expect Square { x: 2, y: 2 }.step(:north).label() == "3,2"
