// Carries what's proved of `pour`, for a line of shelves, over to the real cases.
part of layout

// ## The line of shelves

// Each shelf in the line is as wide and as high as the real one at its place.
spec fn is_true_to_bays(line: Line, bays: [Bay]) -> Bool {
  line.shelves.size == line.places.size and every index, place in line.places {
    place.turn < bays.size
      and place.level < bays[place.turn].shelving.shelves
      and line.shelves[index].width == bays[place.turn].shelving.width
      and line.shelves[index].top == shelf_rules.height_of(bays[place.turn].shelving, place.level)
  }
}

spec fn is_before(place: Place, turn: Int, level: Int) -> Bool {
  place.turn < turn or (place.turn == turn and place.level < level)
}

spec fn run_forward(places: [Place]) -> Bool {
  every later in 0..places.size {
    every earlier in 0..later {
      is_before(places[earlier], places[later].turn, places[later].level)
    }
  }
}

// ## Pieces and stretches

spec fn are_same_faces(bays: [Bay], others: [Bay]) -> Bool {
  bays.size == others.size and every turn, bay in bays {
    bay.face == others[turn].face and bay.shelving == others[turn].shelving
  }
}

spec fn is_same_span(piece: Piece, places: [Place], turn: Int, stretch: Stretch) -> Bool {
  piece.shelf < places.size
    and places[piece.shelf].turn == turn
    and places[piece.shelf].level == stretch.level
    and piece.start == stretch.start
    and piece.end == stretch.end
}

spec fn was_poured(stretch: Stretch, turn: Int, places: [Place], placements: [Placement]) -> Bool {
  stretch.subject < placements.size and any piece in placements[stretch.subject].pieces {
    is_same_span(piece, places, turn, stretch)
  }
}

spec fn hold_only_pieces(bays: [Bay], places: [Place], placements: [Placement]) -> Bool {
  every turn, bay in bays {
    every stretch in bay.stretches { was_poured(stretch, turn, places, placements) }
  }
}

// The bays hold only pieces of earlier subjects, and the first `count` pieces of this one.
spec fn hold_pieces_before(
  bays: [Bay],
  places: [Place],
  placements: [Placement],
  subject: Int,
  count: Int,
) -> Bool {
  every turn, bay in bays {
    every stretch in bay.stretches {
      stretch.subject < placements.size and any at, piece in placements[stretch.subject].pieces {
        is_same_span(piece, places, turn, stretch)
          and (stretch.subject < subject or (stretch.subject == subject and at < count))
      }
    }
  }
}
