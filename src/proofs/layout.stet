// Carries what's proved of `pour`, for a line of shelves, over to the real cases. The last two
// sections draw conclusions from the claims of `Layout.of`.
part of layout

// ## The bays

// Looking up a face gives its own bay, and finds one whenever there is one.
spec fn finds_each_bay(turn_of: Map<Face, Size>, bays: [Bay]) -> Bool {
  (every bay in bays { turn_of.has(bay.face) })
    and every face, turn in turn_of { turn < bays.size and bays[turn].face == face }
}

// ## The line of shelves

// Each shelf in the line is as wide and as high as the real one at its place.
spec fn is_true_to_bays(line: Line, bays: [Bay]) -> Bool {
  line.shelves.size == line.places.size and every index, place in line.places {
    place.turn < bays.size
      and place.level < bays[place.turn].shelving.shelves
      and line.shelves[index].level == place.level
      and line.shelves[index].width == bays[place.turn].shelving.width
      and line.shelves[index].top == shelf_rules.height_of(bays[place.turn].shelving, place.level)
  }
}

spec fn is_true_to_rows(line: Line, bays: [Bay], row_of: Map<Face, Size>) -> Bool {
  line.shelves.size == line.places.size and every index, place in line.places {
    place.turn < bays.size and row_of.get(bays[place.turn].face) == line.shelves[index].row
  }
}

spec fn is_before(place: Place, turn: Int, level: Int) -> Bool {
  place.turn < turn or (place.turn == turn and place.level < level)
}

spec fn run_forward(places: [Place]) -> Bool {
  every later in 0..places.size {
    every earlier in 0..later {
      is_before(places[earlier], places[later].turn, places[later].level)
    }
  }
}

spec fn has_shelf(places: [Place], turn: Int, level: Int) -> Bool {
  any place in places { place.turn == turn and place.level == level }
}

spec fn has_every_shelf(places: [Place], bays: [Bay]) -> Bool {
  every turn, bay in bays {
    every level in 0..bay.shelving.shelves { has_shelf(places, turn, level) }
  }
}

// ## Pieces and stretches

spec fn are_same_faces(bays: [Bay], others: [Bay]) -> Bool {
  bays.size == others.size and every turn, bay in bays {
    bay.face == others[turn].face and bay.shelving == others[turn].shelving
  }
}

spec fn is_same_span(piece: Piece, places: [Place], turn: Int, stretch: Stretch) -> Bool {
  piece.shelf < places.size
    and places[piece.shelf].turn == turn
    and places[piece.shelf].level == stretch.level
    and piece.start == stretch.start
    and piece.end == stretch.end
}

spec fn was_poured(stretch: Stretch, turn: Int, places: [Place], placements: [Placement]) -> Bool {
  stretch.subject < placements.size and any piece in placements[stretch.subject].pieces {
    is_same_span(piece, places, turn, stretch)
  }
}

spec fn hold_only_pieces(bays: [Bay], places: [Place], placements: [Placement]) -> Bool {
  every turn, bay in bays {
    every stretch in bay.stretches { was_poured(stretch, turn, places, placements) }
  }
}

// The bays hold only pieces of earlier subjects, and the first `count` pieces of this one.
spec fn hold_pieces_before(
  bays: [Bay],
  places: [Place],
  placements: [Placement],
  subject: Int,
  count: Int,
) -> Bool {
  every turn, bay in bays {
    every stretch in bay.stretches {
      stretch.subject < placements.size and any at, piece in placements[stretch.subject].pieces {
        is_same_span(piece, places, turn, stretch)
          and (stretch.subject < subject or (stretch.subject == subject and at < count))
      }
    }
  }
}

spec fn is_shelved(piece: Piece, subject: Int, bays: [Bay], places: [Place]) -> Bool {
  place = places.get(piece.shelf) else return false
  place.turn < bays.size and any stretch in bays[place.turn].stretches {
    stretch.subject == subject and is_same_span(piece, places, place.turn, stretch)
  }
}

spec fn hold_every_piece(bays: [Bay], places: [Place], placements: [Placement]) -> Bool {
  every subject, placement in placements {
    every piece in placement.pieces { is_shelved(piece, subject, bays, places) }
  }
}

// ## Pins and starts

spec fn is_first_shelf(shelf: Int, turn: Int, places: [Place]) -> Bool {
  0 <= shelf <= places.size
    and every index, place in places { (index < shelf) == (place.turn < turn) }
}

// The shelves from `end` on are just those that a later pin keeps from this subject.
spec fn is_end(end: Int, subject: Int, statuses: [PinStatus], places: [Place]) -> Bool {
  0 <= end <= places.size and every index, place in places {
    (index >= end) == shelf_rules.is_kept_for_later(subject, place.turn, statuses)
  }
}

spec fn is_true_to_pin(own: Bounds, subject: Int, statuses: [PinStatus], places: [Place]) -> Bool {
  is_end(own.end, subject, statuses, places) and match statuses.get(subject) {
    some(:works(turn, _)) => own.pin is some(shelf) and is_first_shelf(shelf, turn, places)
    else => own.pin is none
  }
}

spec fn are_true_to_pins(bounds: [Bounds], statuses: [PinStatus], places: [Place]) -> Bool {
  bounds.size == statuses.size
    and every subject, own in bounds { is_true_to_pin(own, subject, statuses, places) }
}

spec fn are_starts_of(
  starts: [Place],
  placements: [Placement],
  places: [Place],
  bay_count: Int,
) -> Bool {
  starts.size == placements.size and every subject, start in starts {
    shelf = placements[subject].from.shelf
    if shelf < places.size {
      start == places[shelf]
    } else {
      start.turn == bay_count and start.level == 0
    }
  }
}

// All that `Layout.of` has worked out, once the books are in their bays.
spec data Work {
  bays: List<Bay>,
  line: Line,
  row_of: Map<Face, Size>,
  statuses: List<PinStatus>,
  bounds: List<Bounds>,
  placements: List<Placement>,
  starts: List<Place>,
}

spec fn is_as_poured(work: Work, plan: Plan) -> Bool {
  Work { bays, line, row_of, statuses, bounds, placements, starts } = work
  is_true_to_bays(line, bays)
    and is_true_to_rows(line, bays, row_of)
    and run_forward(line.places)
    and has_every_shelf(line.places, bays)
    and (every status in statuses {
      if status is :works(turn, _) { turn < bays.size }
    })
    and are_true_to_pins(bounds, statuses, line.places)
    and pour.are_in_order(placements)
    and (every placement in placements {
      every piece in placement.pieces { piece.start < piece.end }
    })
    and pour.follow_on(placements)
    and pour.begin_as_told(placements, line.shelves, plan.subjects, bounds)
    and pour.stay_in_bounds(placements, bounds)
    and pour.waste_nothing(placements, line.shelves, plan.subjects, bounds, plan.settings)
    and hold_only_pieces(bays, line.places, placements)
    and hold_every_piece(bays, line.places, placements)
    and are_starts_of(starts, placements, line.places, bays.size)
}

// ## Gaps

// A piece of a subject before this one ends at the spot.
spec fn is_at_a_book(spot: Spot, placements: [Placement], subject: Int) -> Bool {
  any earlier, placement in placements {
    earlier < subject
      and any piece in placement.pieces { piece.shelf == spot.shelf and piece.end == spot.offset }
  }
}

// A subject is poured from the very beginning, from where a piece of an earlier one ends, or from
// the shelf at which it or an earlier one was told to start.
spec fn has_an_origin(work: Work, plan: Plan, subject: Int) -> Bool {
  placement = work.placements.get(subject) else return false
  from = placement.from
  is_at_a_book(from, work.placements, subject)
    or (from.offset == 0
      and (from.shelf == 0 or any told, other in work.placements {
        told <= subject
          and other.from == from
          and (work.statuses.get(told) is some(:works(_, _))
            or plan.subjects.get(told)?.start != :straight_on)
      }))
}

proof fn carries_on(work: Work, plan: Plan, subject: Int) {
  require is_as_poured(work, plan), 0 <= subject < work.placements.size
  claim has_an_origin(work, plan, subject)

  if subject > 0 { carries_on(work, plan, subject - 1) }
}

proof fn no_gap_is_left(work: Work, plan: Plan) {
  require is_as_poured(work, plan)
  claim shelf_rules.are_packed_left(work.bays)

  prove every subject, placement in work.placements {
    placement.from.offset == 0 or is_at_a_book(placement.from, work.placements, subject)
  }
}

proof fn no_shelf_is_wasted(work: Work, plan: Plan) {
  require is_as_poured(work, plan)
  claim every subject, placement in work.placements {
    shelf_rules.wastes_no_shelf(
      subject, placement.overflow, work.bays, work.starts, work.statuses, plan,
    )
  }

  Work { bays, line, statuses, bounds, placements, starts, .. } = work
  prove every subject, placement in placements {
    every index, place in line.places {
      if placement.overflow > 0 or shelf_rules.goes_past(bays, subject, place.turn, place.level) {
        shelf_rules.is_closed_to(subject, bays, place.turn, place.level, plan)
          or shelf_rules.is_skipped(subject, place.turn, place.level, starts, statuses, plan)
          or shelf_rules.is_kept_for_later(subject, place.turn, statuses)
      }
    }
  } by {
    carries_on(work, plan, subject)
    from = placement.from
    bay = bays[place.turn]

    // Each branch ends with the reason that the subject can't have this shelf.
    if index >= bounds[subject].end {
      prove shelf_rules.is_kept_for_later(subject, place.turn, statuses)
    } else if index < from.shelf and is_at_a_book(from, placements, subject) {
      prove any earlier in 0..subject {
        shelf_rules.goes_past(bays, earlier, place.turn, place.level)
      }
    } else if index < from.shelf {
      prove shelf_rules.is_skipped(subject, place.turn, place.level, starts, statuses, plan)
    } else if pour.fills(placement.pieces, line.shelves, index, plan.settings) {
      prove shelf_rules.is_filled_by(subject, bay, place.level, plan)
    } else if shelf_rules.is_within_reach(subject, bay.shelving, place.level, plan) {
      prove pour.is_used_up(line.shelves, index, from, plan.subjects[subject], plan.settings)

      // An empty shelf always takes a centimetre, so an earlier subject must have filled this one.
      prove shelf_rules.keeps_room_to_grow(bay.shelving, 1, plan)
      prove shelf_rules.is_filled_by(subject, bay, place.level, plan)
    }
  }
}

// ## Where each subject starts

// From the previous subject's start onward, the line of shelves and the real cases agree on where
// this subject could start.
proof fn places_to_start_agree(work: Work, plan: Plan, subject: Int, index: Int) {
  require is_as_poured(work, plan), 0 <= subject < plan.subjects.size
  require 0 <= index < work.line.places.size
  require subject == 0 or work.placements[subject - 1].from.shelf <= index

  spec place = work.line.places[index]
  spec reached = pour.reached_before(work.placements, subject)
  spec start = plan.subjects[subject].start
  claim shelf_rules.is_place_for(subject, start, place.turn, place.level, work.bays, work.row_of)
    == if start is :straight_on {
      index >= reached.shelf
    } else {
      index >= pour.first_empty_shelf(reached)
        and pour.is_start(start, index, work.placements, subject, work.line.shelves)
    }

  Work { bays, line, row_of, placements, .. } = work
  prove reached.offset == 0 or is_at_a_book(reached, placements, subject)
  prove (index < reached.shelf) == any earlier in 0..subject {
    shelf_rules.goes_past(bays, earlier, place.turn, place.level)
  }

  prove pour.is_row_used(line.shelves[index].row, placements, subject, line.shelves)
    == any other in bays {
      row_of.get(other.face) == row_of.get(bays[place.turn].face)
        and not shelf_rules.is_empty_for(subject, other)
    }

  if index >= pour.first_empty_shelf(reached) {
    prove every stretch in bays[place.turn].stretches {
      stretch.subject >= subject or stretch.level < place.level
    }
  } else if index == reached.shelf {
    prove any stretch in bays[place.turn].stretches {
      stretch.subject < subject and stretch.level == place.level
    }
  }
}

proof fn subject_starts_as_told(work: Work, plan: Plan, subject: Int) {
  require is_as_poured(work, plan), 0 <= subject < plan.subjects.size
  claim shelf_rules.starts_as_told(
    subject,
    plan.subjects[subject].start,
    work.starts,
    work.statuses,
    work.bays,
    work.row_of,
  )

  Work { bays, line, row_of, statuses, bounds, placements, starts } = work
  start = plan.subjects[subject].start
  from = placements[subject].from
  if statuses[subject] is :works(turn, _) {
    prove has_shelf(line.places, turn, 0)
  } else {
    prove every index, place in line.places {
      if (subject == 0 or placements[subject - 1].from.shelf <= index) and index <= from.shelf {
        (shelf_rules.is_place_for(subject, start, place.turn, place.level, bays, row_of)
            or shelf_rules.is_kept_for_later(subject, place.turn, statuses))
          == (index == from.shelf)
      }
    } by {
      places_to_start_agree(work, plan, subject, index)
    }
  }
}

// ## The totals

// The two totals that the screen and the printout give make up the whole collection.
pub proof fn totals_add_up(plan: Plan) {
  claim if Layout.of(plan) returns layout {
    layout.shelved() + layout.overflow() == plan.subjects.sum(subject => subject.length)
  }
}

// ## A pin's face

// Of the subjects up to `last`, none starts further on than the top of a later one's pinned face.
proof fn no_start_passes_pin(layout: Layout, plan: Plan, pinned: Size, turn: Size, last: Int) {
  require layout.pins.size == layout.starts.size == plan.subjects.size
  require last <= pinned < plan.subjects.size and turn < layout.bays.size
  require layout.pins[pinned] is :works(taken, _) and taken == turn
  require pins.are_right(layout.pins, plan.subjects, layout.turn_of)
  require every at, subject in plan.subjects {
    shelf_rules.starts_as_told(
      at, subject.start, layout.starts, layout.pins, layout.bays, layout.row_of,
    )
  }

  claim every told in 0..=last { not shelf_rules.comes_before(turn, 0, layout.starts[told]) }

  if last >= 0 { no_start_passes_pin(layout, plan, pinned, turn, last - 1) }
}

// Unless its pin is ignored or too high, a subject with any books has some on the pin's face.
pub proof fn pins_hold_their_books(plan: Plan, at: Size) {
  claim if at < plan.subjects.size
      and plan.subjects[at].length > 0
      and Layout.of(plan) returns layout
      and layout.pins[at] is :works(turn, false) {
    any stretch in layout.bays[turn].stretches { stretch.subject == at }
  }

  if at < plan.subjects.size
      and Layout.of(plan) returns layout
      and layout.pins[at] is :works(turn, _) {
    no_start_passes_pin(layout, plan, at, turn, at)
    bay = layout.bays[turn]
    bottom = bay.shelving.shelves - 1

    // Nothing but its height can keep the subject off the bottom shelf.
    prove layout.pins[at] is :works(_, true)
      or shelf_rules.is_within_reach(at, bay.shelving, bottom, plan)
    prove not shelf_rules.is_kept_for_later(at, turn, layout.pins)
    prove not shelf_rules.is_skipped(at, turn, bottom, layout.starts, layout.pins, plan)
    prove every earlier in 0..at {
      not shelf_rules.goes_past(layout.bays, earlier, turn, bottom)
    }

    prove every stretch in bay.stretches { stretch.subject >= at }

    // Books that neither overflow nor stay on this face have gone past that shelf.
    if plan.subjects[at].length > 0 and layout.placements[at].overflow == 0 {
      prove any other in layout.bays { shelf_rules.length_in(other.stretches, at) != 0 }
      prove any other in layout.bays {
        any stretch in other.stretches { stretch.subject == at }
      }
    }
  }
}
