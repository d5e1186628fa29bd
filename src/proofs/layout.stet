// Carries what's proved of `pour`, for a line of shelves, over to the real cases.
part of layout

// ## The line of shelves

// Each shelf in the line is as wide and as high as the real one at its place.
spec fn is_true_to_bays(line: Line, bays: [Bay]) -> Bool {
  line.shelves.size == line.places.size and every index, place in line.places {
    place.turn < bays.size
      and place.level < bays[place.turn].shelving.shelves
      and line.shelves[index].width == bays[place.turn].shelving.width
      and line.shelves[index].top == shelf_rules.height_of(bays[place.turn].shelving, place.level)
  }
}

spec fn is_before(place: Place, turn: Int, level: Int) -> Bool {
  place.turn < turn or (place.turn == turn and place.level < level)
}

spec fn run_forward(places: [Place]) -> Bool {
  every later in 0..places.size {
    every earlier in 0..later {
      is_before(places[earlier], places[later].turn, places[later].level)
    }
  }
}

spec fn has_shelf(places: [Place], turn: Int, level: Int) -> Bool {
  any place in places { place.turn == turn and place.level == level }
}

spec fn has_every_shelf(places: [Place], bays: [Bay]) -> Bool {
  every turn, bay in bays {
    every level in 0..bay.shelving.shelves { has_shelf(places, turn, level) }
  }
}

// ## Pieces and stretches

spec fn are_same_faces(bays: [Bay], others: [Bay]) -> Bool {
  bays.size == others.size and every turn, bay in bays {
    bay.face == others[turn].face and bay.shelving == others[turn].shelving
  }
}

spec fn is_same_span(piece: Piece, places: [Place], turn: Int, stretch: Stretch) -> Bool {
  piece.shelf < places.size
    and places[piece.shelf].turn == turn
    and places[piece.shelf].level == stretch.level
    and piece.start == stretch.start
    and piece.end == stretch.end
}

spec fn was_poured(stretch: Stretch, turn: Int, places: [Place], placements: [Placement]) -> Bool {
  stretch.subject < placements.size and any piece in placements[stretch.subject].pieces {
    is_same_span(piece, places, turn, stretch)
  }
}

spec fn hold_only_pieces(bays: [Bay], places: [Place], placements: [Placement]) -> Bool {
  every turn, bay in bays {
    every stretch in bay.stretches { was_poured(stretch, turn, places, placements) }
  }
}

// The bays hold only pieces of earlier subjects, and the first `count` pieces of this one.
spec fn hold_pieces_before(
  bays: [Bay],
  places: [Place],
  placements: [Placement],
  subject: Int,
  count: Int,
) -> Bool {
  every turn, bay in bays {
    every stretch in bay.stretches {
      stretch.subject < placements.size and any at, piece in placements[stretch.subject].pieces {
        is_same_span(piece, places, turn, stretch)
          and (stretch.subject < subject or (stretch.subject == subject and at < count))
      }
    }
  }
}

spec fn is_shelved(piece: Piece, subject: Int, bays: [Bay], places: [Place]) -> Bool {
  place = places.get(piece.shelf) else return false
  place.turn < bays.size and any stretch in bays[place.turn].stretches {
    stretch.subject == subject and is_same_span(piece, places, place.turn, stretch)
  }
}

spec fn hold_every_piece(bays: [Bay], places: [Place], placements: [Placement]) -> Bool {
  every subject, placement in placements {
    every piece in placement.pieces { is_shelved(piece, subject, bays, places) }
  }
}

// ## Gaps

// A subject starts at the very beginning, or where a piece of an earlier one ends.
spec fn starts_at_a_book(placements: [Placement], subject: Int) -> Bool {
  from = pour.start_of(placements, subject)
  (from.shelf == 0 and from.offset == 0) or any earlier, placement in placements {
    earlier < subject
      and any piece in placement.pieces { piece.shelf == from.shelf and piece.end == from.offset }
  }
}

proof fn carries_on_from_a_book(placements: [Placement], subject: Int) {
  require pour.follow_on(placements), 0 <= subject < placements.size
  claim starts_at_a_book(placements, subject)

  if subject > 0 { carries_on_from_a_book(placements, subject - 1) }
}

proof fn no_gap_is_left(bays: [Bay], places: [Place], placements: [Placement]) {
  require pour.follow_on(placements)
  require hold_only_pieces(bays, places, placements), hold_every_piece(bays, places, placements)
  claim shelf_rules.are_packed_left(bays)

  prove every subject in 0..placements.size { starts_at_a_book(placements, subject) }
}

proof fn no_shelf_is_wasted(bays: [Bay], line: Line, placements: [Placement], plan: Plan) {
  require is_true_to_bays(line, bays), run_forward(line.places), has_every_shelf(line.places, bays)
  require pour.follow_on(placements), pour.are_in_order(placements)
  require pour.waste_nothing(placements, line.shelves, plan.subjects, plan.settings)
  require hold_only_pieces(bays, line.places, placements)
  require hold_every_piece(bays, line.places, placements)
  claim every subject, placement in placements {
    shelf_rules.wastes_no_shelf(subject, placement.overflow, bays, plan)
  }

  prove every subject, placement in placements {
    every index, place in line.places {
      if placement.overflow > 0 or shelf_rules.goes_past(bays, subject, place.turn, place.level) {
        shelf_rules.is_closed_to(subject, bays, place.turn, place.level, plan)
      }
    }
  } by {
    carries_on_from_a_book(placements, subject)
    from = pour.start_of(placements, subject)
    bay = bays[place.turn]
    prove placement.overflow > 0 or index < placement.reached.shelf
    if index < from.shelf {
      prove any earlier in 0..subject {
        shelf_rules.goes_past(bays, earlier, place.turn, place.level)
      }
    } else if pour.fills(placement.pieces, line.shelves, index, plan.settings) {
      prove shelf_rules.is_filled_by(subject, bay, place.level, plan)
    } else if shelf_rules.is_within_reach(subject, bay.shelving, place.level, plan) {
      prove pour.is_used_up(line.shelves, index, from, plan.subjects[subject], plan.settings)

      // An empty shelf always takes a centimetre, so an earlier subject must have filled this one.
      prove shelf_rules.keeps_room_to_grow(bay.shelving, 1, plan)
      prove index == from.shelf and from.offset > 0
      prove shelf_rules.is_filled_by(subject, bay, place.level, plan)
    }
  }
}
