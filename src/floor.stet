// The room, the bookcases in it and the path that's drawn past them.
import json { Json }
import ./grid { Direction, Room, Square }

// Widths and spacings are in centimetres. A case has to fit in its square.
pub const min_shelf_width = 10
pub const max_shelf_width = 100
pub const min_spacing = 10
pub const max_spacing = 100
pub const max_shelves = 12

pub type ShelfWidth = Int where min_shelf_width <= it <= max_shelf_width
pub type ShelfSpacing = Int where min_spacing <= it <= max_spacing
pub type ShelfCount = Int where 1 <= it <= max_shelves

// The bottom shelf is this many centimetres above the floor.
const plinth_height = 10

pub data Shelving { width: ShelfWidth = 90, shelves: ShelfCount = 6, spacing: ShelfSpacing = 30 }

// Returns how high a book on this shelf can reach, in centimetres. Level 0 is the top shelf.
pub fn Shelving.top_of(self, level: Size) -> Int {
  require level < @shelves

  plinth_height + (@shelves - level) * @spacing
}

// A bookcase takes up one square. A double-sided one also has a face opposite `facing`.
pub data Case { facing: Direction, is_double_sided: Bool, shelving: Shelving = Shelving {} }

pub fn Case.has_face(self, direction: Direction) -> Bool {
  spec is_behind = direction.dx == -@facing.dx and direction.dy == -@facing.dy
  claim result == (direction == @facing or (@is_double_sided and is_behind))

  direction == @facing or (@is_double_sided and direction == @facing.opposite())
}

// One side of a case that has shelves, and the direction in which it looks.
pub data Face { square: Square, direction: Direction }

pub fn Face.label(self) -> Text { "{@square.label()} {@direction.name}" }

// A reader on this square is right in front of the face. North is toward smaller y.
pub spec fn Face.looks_onto(self, square: Square) -> Bool {
  match @direction {
    :north => square.x == @square.x and square.y == @square.y - 1
    :east => square.x == @square.x + 1 and square.y == @square.y
    :south => square.x == @square.x and square.y == @square.y + 1
    :west => square.x == @square.x - 1 and square.y == @square.y
  }
}

// That reader has the other face just to the right of this one. To see a face that looks south they
// look north, so east is on their right.
pub spec fn Face.is_left_of(self, other: Face) -> Bool {
  other.direction == @direction and match @direction {
    :north => other.square.x == @square.x - 1 and other.square.y == @square.y
    :east => other.square.x == @square.x and other.square.y == @square.y - 1
    :south => other.square.x == @square.x + 1 and other.square.y == @square.y
    :west => other.square.x == @square.x and other.square.y == @square.y + 1
  }
}

// Where a reader stands to look at this face.
pub fn Face.front(self) -> Square {
  claim @looks_onto(result)

  @square.step(@direction)
}

// Where the next faces of its row would be, for that reader.
pub fn Face.on_left(self) -> Face {
  claim result.is_left_of(self)

  Face { ..self, square: @square.step(@direction.right()) }
}

pub fn Face.on_right(self) -> Face {
  claim @is_left_of(result)

  Face { ..self, square: @square.step(@direction.left()) }
}

// How far to that reader's right this face is, from the room's north-west square.
pub fn Face.metres_to_right(self) -> Int {
  rightward = @direction.left()
  @square.x * rightward.dx + @square.y * rightward.dy
}

// The path may visit a square several times, and may skip from one square to a distant one.
pub type Floor {
  pub readonly room: Room,
  pub readonly cases: Map<Square, Case>,
  pub readonly path: List<Square>,
}
  // Every case is in the room.
  claim every square, _ in @cases { @room.has(square) }
  // The path never goes through a wall or a case.
  claim every square in @path { @room.has(square) and not @cases.has(square) }

pub Floor is Json

pub fn Floor.new(room: Room) -> Floor { Floor { room, cases: Map(), path: [] } }

pub fn Floor.is_open(self, square: Square) -> Bool { @room.has(square) and not @cases.has(square) }

pub fn Floor.has_face(self, face: Face) -> Bool {
  @cases.get(face.square) is some(case) and case.has_face(face.direction)
}

pub fn Floor.faces(self) -> List<Face> {
  var faces = List<Face>()
  for square, case in @cases {
    for direction in Direction.all {
      if case.has_face(direction) { faces.push(Face { square, direction }) }
    }
  }

  faces
}

pub fn Floor.case_of(self, face: Face) -> Case {
  @cases.get(face.square) else panic("a face is only made from a case on this floor")
}

// Returns the smallest room that has all of the cases and the whole path.
pub fn Floor.smallest_room(self) -> Room {
  squares = @cases.keys() + @path
  Room {
    width: (squares.map(square => square.x).max() else 0) + 1,
    depth: (squares.map(square => square.y).max() else 0) + 1,
  }
}

pub fn Floor.resize(edit self, room: Room) {
  require @cases.all((square, _) => room.has(square)) and @path.all(square => room.has(square))

  @room = room
}

// Replaces any case that's already there. If the path crossed that square, it now skips it.
pub fn Floor.place(edit self, square: Square, case: Case) {
  require @room.has(square)

  @path.retain(step => step != square)
  @cases[square] = case
}

pub fn Floor.remove(edit self, square: Square) { _ = @cases.swap_remove(square) }

// Returns false if nobody could stand there.
pub fn Floor.extend_path(edit self, square: Square) -> Bool {
  if not @is_open(square) { return false }
  if @path.last() != square { @path.push(square) }
  true
}

pub fn Floor.shorten_path(edit self, steps_to_keep: Size) { @path.truncate(steps_to_keep) }
