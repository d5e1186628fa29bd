// Works out the layout of a plan. `Layout.of`, at the end, puts the steps together.
part of layout

fn index_bays(bays: [Bay]) -> Map<Face, Size> {
  claim finds_each_bay(result, bays)

  var turn_of = Map<Face, Size>()
  for turn, bay in bays { turn_of[bay.face] = turn }
  turn_of
}

fn index_rows(all_rows: [Row]) -> Map<Face, Size> {
  var row_of = Map<Face, Size>()
  for index, row in all_rows {
    for face in row.faces { row_of[face] = index }
  }

  row_of
}

fn rows_by_subject(bays: [Bay], row_of: Map<Face, Size>, subject_count: Size) -> List<List<Size>> {
  var found = List.filled(subject_count, Set<Size>())
  for bay in bays {
    row = row_index(bay.face, row_of)
    for stretch in bay.stretches { found[stretch.subject].add(row) }
  }

  found.map(set => set.keys())
}

fn empty_bays(plan: Plan) -> List<Bay> {
  claim result.map(bay => bay.face) == route.faces_in_order(plan.floor)
  claim shelf_rules.are_real_faces(result, plan)
  claim every bay in result { bay.stretches.is_empty() }

  var bays = List<Bay>()
  for face in route.faces_in_order(plan.floor) {
    shelving = plan.floor.case_of(face).shelving
    capacity = shelving.shelves * pour.capacity(shelving.width, plan.settings)
    bays.push(Bay { face, shelving, capacity })
  }

  bays
}

// The shelves in the order that they fill, and where each one is.
data Line { shelves: List<Shelf> = [], places: List<Place> = [] }

fn line_up(bays: [Bay], row_of: Map<Face, Size>) -> Line {
  claim is_true_to_bays(result, bays)
  claim is_true_to_rows(result, bays, row_of)
  claim run_forward(result.places)
  claim has_every_shelf(result.places, bays)

  var line = Line {}
  for turn, bay in bays {
    row = row_index(bay.face, row_of)
    for level in 0..bay.shelving.shelves {
      line.shelves.push(Shelf {
        width: bay.shelving.width,
        top: bay.shelving.top_of(level),
        level,
        row,
      })

      line.places.push(Place { turn, level })
    }
  }

  line
}

// Returns where the bay that has this turn begins, in the line of shelves.
fn first_shelf(turn: Size, places: [Place]) -> Size {
  proved require run_forward(places)
  claim is_first_shelf(result, turn, places)

  places.partition_point(place => place.turn < turn)
}

fn bounds_of(statuses: [PinStatus], places: [Place]) -> List<Bounds> {
  proved require run_forward(places) and pins.are_in_order(statuses)
  claim are_true_to_pins(result, statuses, places)
  claim pour.are_chained(result, places.size)

  var bounds = List.filled(statuses.size, Bounds { pin: none, end: 0 }), end: Size = places.size
  for at, status in reverse statuses {
    invariant end
      == (if at < bounds.size { bounds[at].pin else bounds[at].end } else { places.size })
    invariant every done in at..bounds.size {
      is_true_to_pin(bounds[done], done, statuses, places)
        and (bounds[done].pin else bounds[done].end) <= bounds[done].end
        and (done == at or bounds[done - 1].end == (bounds[done].pin else bounds[done].end))
    }

    pin: Size? = if status is :works(turn, _) { first_shelf(turn, places) } else { none }
    bounds[at] = Bounds { pin, end }
    end = pin else end
  }

  bounds
}

fn starts_of(placements: [Placement], places: [Place], bay_count: Size) -> List<Place> {
  claim are_starts_of(result, placements, places, bay_count)

  path_end = Place { turn: bay_count, level: 0 }
  placements.map(placement => places.get(placement.from.shelf) else path_end)
}

fn add_stretch(edit bays: List<Bay>, turn: Size, stretch: Stretch) {
  claim every subject: Int {
    shelf_rules.shelved_length(bays, subject)
      == shelf_rules.shelved_length(old bays, subject)
        + if subject == stretch.subject { stretch.end - stretch.start } else { 0 }
  }

  bays[turn].stretches.push(stretch)
}

// Puts each piece that was poured in its bay.
fn shelve(edit bays: List<Bay>, places: [Place], placements: [Placement]) {
  proved require every bay in bays { bay.stretches.is_empty() }
  proved require run_forward(places) and pour.are_in_order(placements)
  claim are_same_faces(bays, old bays)
  claim bays.map(bay => bay.face) == (old bays).map(bay => bay.face)
  claim hold_only_pieces(bays, places, placements)
  claim hold_every_piece(bays, places, placements)
  claim every bay in bays { shelf_rules.is_in_reading_order(bay.stretches) }
  claim every subject, placement in placements {
    shelf_rules.shelved_length(bays, subject) == pour.length_of(placement.pieces)
  }

  for subject, placement in placements {
    for at, piece in placement.pieces {
      // All that's in the bays was poured before this piece, so it belongs at the end of its bay.
      invariant hold_pieces_before(bays, places, placements, subject, at)

      // That keeps each bay in order.
      invariant every bay in bays { shelf_rules.is_in_reading_order(bay.stretches) }
      invariant every other in 0..placements.size {
        shelf_rules.shelved_length(bays, other)
          == if other < subject {
            pour.length_of(placements[other].pieces)
          } else if other == subject {
            pour.length_of(placement.pieces[..at])
          } else {
            0
          }
      }

      Place { turn, level } = places[piece.shelf]
      add_stretch(edit bays, turn, Stretch { subject, level, start: piece.start, end: piece.end })
    }
  }
}

pub fn Layout.of(plan: Plan) -> Layout {
  claim result.bays.map(bay => bay.face) == route.faces_in_order(plan.floor)
  claim shelf_rules.are_real_faces(result.bays, plan)
  claim finds_each_bay(result.turn_of, result.bays)

  claim shelf_rules.are_on_allowed_shelves(result.bays, plan)
  claim shelf_rules.are_in_order(result.bays)
  claim shelf_rules.are_packed_left(result.bays)
  claim every at, placement in result.placements {
    shelf_rules.wastes_no_shelf(
      at, placement.overflow, result.bays, result.starts, result.pins, plan,
    )
  }

  claim result.pins.size == result.starts.size == plan.subjects.size
  claim pins.are_right(result.pins, plan.subjects, result.turn_of)
  claim shelf_rules.are_high_pins_found(result.pins, result.bays, plan)
  claim shelf_rules.keep_to_starts(result.bays, result.starts, result.pins)
  claim every at, subject in plan.subjects {
    shelf_rules.starts_as_told(
      at, subject.start, result.starts, result.pins, result.bays, result.row_of,
    )
  }

  // Every centimetre is either on a case or reported as overflow.
  claim result.placements.size == plan.subjects.size
  claim every at, subject in plan.subjects {
    shelf_rules.shelved_length(result.bays, at) + result.placements[at].overflow == subject.length
  }

  claim every at, placement in result.placements {
    pour.length_of(placement.pieces) == shelf_rules.shelved_length(result.bays, at)
  }

  var bays = empty_bays(plan)
  turn_of = index_bays(bays)
  all_rows = rows.find(plan.floor, turn_of)
  row_of = index_rows(all_rows)
  line = line_up(bays, row_of)
  statuses = pins.check(plan, turn_of)
  bounds = bounds_of(statuses, line.places)
  placements = pour.pour(line.shelves, plan.subjects, bounds, plan.settings)
  shelve(edit bays, line.places, placements)
  starts = starts_of(placements, line.places, bays.size)
  spec work = Work { bays, line, row_of, statuses, bounds, placements, starts }
  proof no_gap_is_left(work, plan)
  proof no_shelf_is_wasted(work, plan)
  prove every at, subject in plan.subjects {
    shelf_rules.starts_as_told(at, subject.start, starts, statuses, bays, row_of)
  } by {
    subject_starts_as_told(work, plan, at)
  }

  rows_of_subject = rows_by_subject(bays, row_of, plan.subjects.size)
  sequence = bays.filter_map(bay => if bay.stretches.is_empty() { none } else { bay.face })
  Layout {
    bays,
    turn_of,
    pins: statuses,
    starts,
    placements,
    rows: all_rows,
    row_of,
    rows_of_subject,
    breaks: breaks.find(plan.floor, sequence, row_of, plan.settings.longest_walk),
  }
}
