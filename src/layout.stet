// Where the collection lands when it's poured along the path.
import ./breaks { Break }
import ./floor { Face, Shelving }
import ./plan { Plan }
import ./pour { Placement, Shelf }
import ./route
import ./rows { Row }

// Part of a subject on one shelf of a face. Level 0 is the top shelf, and `start` and `end` are
// centimetres from the left, as seen from the front.
pub data Stretch { subject: Size, level: Size, start: Size, end: Size }

// A face that's on the path. Its stretches are in reading order.
pub data Bay {
  face: Face,
  shelving: Shelving,
  // How many centimetres of books it may hold.
  capacity: Int,
  stretches: List<Stretch> = [],
}

pub fn Bay.filled(self) -> Int { @stretches.sum(stretch => stretch.end - stretch.start) }

// Returns the subject that's this many centimetres of books from the start of the face.
pub fn Bay.subject_at(self, centimetres: Size) -> Size? {
  var passed = 0
  for stretch in @stretches {
    passed += stretch.end - stretch.start
    if centimetres < passed { return stretch.subject }
  }

  none
}

pub data Layout {
  // These are in the order of the path.
  bays: List<Bay>,
  turn_of: Map<Face, Size>,
  // There's one for each subject.
  placements: List<Placement>,
  rows: List<Row>,
  // Every face has a row, even if it's off the path.
  row_of: Map<Face, Size>,
  // For each subject, the rows that it's in, in the order that it reaches them.
  rows_of_subject: List<List<Size>>,
  breaks: List<Break>,
}

fn index_rows(all_rows: [Row]) -> Map<Face, Size> {
  var row_of = Map<Face, Size>()
  for index, row in all_rows {
    for face in row.faces { row_of[face] = index }
  }

  row_of
}

fn rows_by_subject(bays: [Bay], row_of: Map<Face, Size>, subject_count: Size) -> List<List<Size>> {
  var found = List.filled(subject_count, Set<Size>())
  for bay in bays {
    row = row_of.get(bay.face) else panic("every face has a row")
    for stretch in bay.stretches { found[stretch.subject].add(row) }
  }

  found.map(set => set.keys())
}

pub fn Layout.of(plan: Plan) -> Layout {
  var bays = List<Bay>(), turn_of = Map<Face, Size>()
  var shelves = List<Shelf>(), turn_and_level = List<(Size, Size)>()
  for turn, face in route.faces_in_order(plan.floor) {
    shelving = plan.floor.case_of(face).shelving
    var capacity = 0
    for level in 0..shelving.shelves {
      shelf = Shelf { width: shelving.width, top: shelving.top_of(level) }
      capacity += shelf.capacity(plan.settings)
      shelves.push(shelf)
      turn_and_level.push((turn, level))
    }

    bays.push(Bay { face, shelving, capacity })
    turn_of[face] = turn
  }

  placements = pour.pour(shelves, plan.subjects, plan.settings)
  for subject, placement in placements {
    for piece in placement.pieces {
      (turn, level) = turn_and_level[piece.shelf]
      bays[turn].stretches.push(Stretch { subject, level, start: piece.start, end: piece.end })
    }
  }

  all_rows = rows.find(plan.floor, turn_of)
  row_of = index_rows(all_rows)
  rows_of_subject = rows_by_subject(bays, row_of, plan.subjects.size)
  sequence = bays.filter_map(bay => if bay.stretches.is_empty() { none } else { bay.face })
  Layout {
    bays,
    turn_of,
    placements,
    rows: all_rows,
    row_of,
    rows_of_subject,
    breaks: breaks.find(plan.floor, sequence, plan.settings.longest_walk),
  }
}

// Returns none if the path doesn't pass this face.
pub fn Layout.bay(self, face: Face) -> read Bay? { @bays[try @turn_of.get(face)] }

// Rows are numbered from 1.
pub fn Layout.row_number(self, face: Face) -> Int {
  (@row_of.get(face) else panic("every face has a row")) + 1
}

pub fn Layout.faces_off_path(self) -> Int { @row_of.size - @bays.size }

pub fn Layout.overflow(self) -> Int { @placements.sum(placement => placement.overflow) }

pub fn Layout.shelved(self) -> Int {
  @placements.sum(placement => placement.pieces.sum(piece => piece.length()))
}

pub fn Layout.capacity(self) -> Int { @bays.sum(bay => bay.capacity) }
