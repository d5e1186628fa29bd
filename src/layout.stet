// Where the collection lands when it's poured along the path.
import ./floor { Face, Shelving }
import ./plan { Plan }
import ./pour { Placement, Shelf }
import ./route

// Part of a subject on one shelf of a face. Level 0 is the top shelf, and `start` and `end` are
// centimetres from the left, as seen from the front.
pub data Stretch { subject: Size, level: Size, start: Size, end: Size }

// A face that's on the path. Its stretches are in reading order.
pub data Bay { face: Face, shelving: Shelving, stretches: List<Stretch> = [] }

pub data Layout {
  // These are in the order of the path.
  bays: List<Bay>,
  turn_of: Map<Face, Size>,
  // There's one for each subject.
  placements: List<Placement>,
  // How many centimetres of books the shelves on the path may hold.
  capacity: Int,
}

pub fn Layout.of(plan: Plan) -> Layout {
  var bays = List<Bay>(), turn_of = Map<Face, Size>()
  var shelves = List<Shelf>(), turn_and_level = List<(Size, Size)>()
  for turn, face in route.faces_in_order(plan.floor) {
    shelving = plan.floor.case_of(face).shelving
    bays.push(Bay { face, shelving })
    turn_of[face] = turn
    for level in 0..shelving.shelves {
      shelves.push(Shelf { width: shelving.width, top: shelving.top_of(level) })
      turn_and_level.push((turn, level))
    }
  }

  placements = pour.pour(shelves, plan.subjects, plan.settings)
  for subject, placement in placements {
    for piece in placement.pieces {
      (turn, level) = turn_and_level[piece.shelf]
      bays[turn].stretches.push(Stretch { subject, level, start: piece.start, end: piece.end })
    }
  }

  Layout {
    bays,
    turn_of,
    placements,
    capacity: shelves.sum(shelf => shelf.capacity(plan.settings)),
  }
}

// Returns none if the path doesn't pass this face.
pub fn Layout.bay(self, face: Face) -> read Bay? { @bays[try @turn_of.get(face)] }

pub fn Layout.overflow(self) -> Int { @placements.sum(placement => placement.overflow) }

pub fn Layout.shelved(self) -> Int {
  @placements.sum(placement => placement.pieces.sum(piece => piece.length()))
}
