// Where the collection lands when it's poured along the path, and what can be asked about that.
part layout_building, proofs/layout

import ./breaks { Break }
import ./floor { Face, Shelving }
import ./pins { PinStatus }
import ./plan { Plan }
import ./pour { Bounds, Piece, Placement, Shelf, Spot }
import ./route
import ./rows { Row }
import ./shelf_rules

// Part of a subject on one shelf of a face. Level 0 is the top shelf, and `start` and `end` are
// centimetres from the left, as seen from the front.
pub data Stretch { subject: Size, level: Size, start: Size, end: Size }

// A face that's on the path. Its stretches are in reading order.
pub data Bay {
  face: Face,
  shelving: Shelving,
  // How many centimetres of books it may hold.
  capacity: Int,
  stretches: List<Stretch> = [],
}

pub fn Bay.filled(self) -> Int { @stretches.sum(stretch => stretch.end - stretch.start) }

// Returns the subject that's this many centimetres of books from the start of the face.
pub fn Bay.subject_at(self, centimetres: Size) -> Size? {
  var passed = 0
  for stretch in @stretches {
    passed += stretch.end - stretch.start
    if centimetres < passed { return stretch.subject }
  }

  none
}

// One shelf of the bay that has this turn on the path.
pub data Place { turn: Size, level: Size }

pub data Layout {
  // These are in the order of the path.
  bays: List<Bay>,
  turn_of: Map<Face, Size>,
  // There's one of each of these for each subject.
  pins: List<PinStatus>,
  starts: List<Place>,  // The path's end has the turn after the last bay's.
  placements: List<Placement>,
  rows: List<Row>,
  // Every face has a row, even if it's off the path.
  row_of: Map<Face, Size>,
  // For each subject, the rows that it's in, in the order that it reaches them.
  rows_of_subject: List<List<Size>>,
  breaks: List<Break>,
}

fn row_index(face: Face, row_of: Map<Face, Size>) -> Size {
  row_of.get(face) else panic("every face has a row")
}

// Returns none if the path doesn't pass this face.
pub fn Layout.bay(self, face: Face) -> read Bay? { @bays[try @turn_of.get(face)] }

// Rows are numbered from 1.
pub fn Layout.row_number(self, face: Face) -> Int { row_index(face, @row_of) + 1 }

pub fn Layout.faces_off_path(self) -> Int { @row_of.size - @bays.size }

pub fn Layout.overflow(self) -> Int { @placements.sum(placement => placement.overflow) }

pub fn Layout.shelved(self) -> Int {
  @placements.sum(placement => placement.pieces.sum(piece => piece.length()))
}

pub fn Layout.capacity(self) -> Int { @bays.sum(bay => bay.capacity) }

// Returns how many more centimetres the shelves could hold, from the working pin before this
// subject's up to its own. Returns none unless it has a working pin.
pub fn Layout.unused_before_pin(self, subject: Size) -> Int? {
  :works(turn, _) = @pins[subject] else return none
  previous = @pins[..subject].last_where(status => status is :works(_, _))
  first = if previous is some(:works(earlier, _)) { earlier } else { 0 }
  @bays[first..turn].sum(bay => bay.capacity - bay.filled())
}
