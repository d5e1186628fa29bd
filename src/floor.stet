// The room and the bookcases in it.
import ./grid { Direction, Room, Square }

// A bookcase takes up one square. A double-sided one also has a face opposite `facing`.
pub data Case { facing: Direction, is_double_sided: Bool }

pub fn Case.has_face(self, direction: Direction) -> Bool {
  direction == @facing or (@is_double_sided and direction == @facing.opposite())
}

pub type Floor { pub readonly room: Room, pub readonly cases: Map<Square, Case> }
  // Every case is in the room.
  claim every square, _ in @cases { @room.has(square) }

pub fn Floor.new(room: Room) -> Floor { Floor { room, cases: Map() } }

// Replaces any case that's already there.
pub fn Floor.place(edit self, square: Square, case: Case) {
  require @room.has(square)

  @cases[square] = case
}

pub fn Floor.remove(edit self, square: Square) { _ = @cases.swap_remove(square) }
