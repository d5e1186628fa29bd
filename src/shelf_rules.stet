// The rules of shelving, as they're seen on the real cases. `Layout.of` claims each of them.
//
// They do their own arithmetic, and call none of the code that they judge, so that a slip there
// can't change them too.
import ./collection { Start }
import ./floor { Face, Shelving }
import ./layout { Bay, Place, Stretch }
import ./pins { PinStatus }
import ./plan { Plan }

// Each bay is a face of a case on the floor, and has that case's shelves.
pub spec fn are_real_faces(bays: [Bay], plan: Plan) -> Bool {
  every bay in bays {
    plan.floor.cases.get(bay.face.square) is some(case) and case.shelving == bay.shelving
  }
}

pub spec fn keeps_room_to_grow(shelving: Shelving, filled: Int, plan: Plan) -> Bool {
  (shelving.width - filled) * 100 >= shelving.width * plan.settings.growth_percent
}

// The top of a shelf's opening. Level 0 is the top shelf, and the bottom one is 10 cm up.
pub spec fn height_of(shelving: Shelving, level: Int) -> Int {
  10 + (shelving.shelves - level) * shelving.spacing
}

pub spec fn is_within_reach(subject: Int, shelving: Shelving, level: Int, plan: Plan) -> Bool {
  plan.subjects.get(subject) is some(books)
    and (not books.is_childrens or height_of(shelving, level) <= plan.settings.childrens_height)
}

// Books are on shelves that exist, out of the room to grow, and low enough if they're children's.
pub spec fn are_on_allowed_shelves(bays: [Bay], plan: Plan) -> Bool {
  every bay in bays {
    every stretch in bay.stretches {
      stretch.level < bay.shelving.shelves
        and stretch.start < stretch.end
        and keeps_room_to_grow(bay.shelving, stretch.end, plan)
        and is_within_reach(stretch.subject, bay.shelving, stretch.level, plan)
    }
  }
}

// From the top shelf down, and along each shelf from the left, without overlapping.
pub spec fn is_read_before(first: Stretch, second: Stretch) -> Bool {
  first.level < second.level or (first.level == second.level and first.end <= second.start)
}

pub spec fn is_in_reading_order(stretches: [Stretch]) -> Bool {
  every later in 0..stretches.size {
    every earlier in 0..later {
      is_read_before(stretches[earlier], stretches[later])
        and stretches[earlier].subject <= stretches[later].subject
    }
  }
}

// A reader who follows the path never meets a subject after one that's listed later.
pub spec fn are_in_order(bays: [Bay]) -> Bool {
  (every bay in bays { is_in_reading_order(bay.stretches) }) and every later in 0..bays.size {
    every earlier in 0..later {
      every first in bays[earlier].stretches {
        every second in bays[later].stretches { first.subject <= second.subject }
      }
    }
  }
}

pub spec fn length_in(stretches: [Stretch], subject: Int) -> Int {
  stretches.sum(stretch => if stretch.subject == subject { stretch.end - stretch.start } else { 0 })
}

pub spec fn shelved_length(bays: [Bay], subject: Int) -> Int {
  bays.sum(bay => length_in(bay.stretches, subject))
}

// Books start at the left end of their shelf, or right after other books on it.
pub spec fn are_packed_left(bays: [Bay]) -> Bool {
  every bay in bays {
    every stretch in bay.stretches {
      stretch.start == 0 or any other in bay.stretches {
        other.level == stretch.level and other.end == stretch.start
      }
    }
  }
}

// The subject has books further along the path than this shelf.
pub spec fn goes_past(bays: [Bay], subject: Int, turn: Int, level: Int) -> Bool {
  any other, bay in bays {
    any stretch in bay.stretches {
      stretch.subject == subject and (other > turn or (other == turn and stretch.level > level))
    }
  }
}

// This subject, or one before it, has left nothing of the shelf but its room to grow.
pub spec fn is_filled_by(subject: Int, bay: Bay, level: Int, plan: Plan) -> Bool {
  any stretch in bay.stretches {
    stretch.subject <= subject
      and stretch.level == level
      and not keeps_room_to_grow(bay.shelving, stretch.end + 1, plan)
  }
}

// Another centimetre of the subject can't go on this shelf. It would be too high, or wouldn't fit,
// or would come before books of an earlier subject.
pub spec fn is_closed_to(subject: Int, bays: [Bay], turn: Int, level: Int, plan: Plan) -> Bool {
  bay = bays.get(turn) else return false
  not is_within_reach(subject, bay.shelving, level, plan)
    or is_filled_by(subject, bay, level, plan)
    or any earlier in 0..subject { goes_past(bays, earlier, turn, level) }
}

// ## Starts and pins
// `starts` has the shelf from which each subject was poured, and `starts_as_told` says which that
// is.

pub spec fn comes_before(turn: Int, level: Int, place: Place) -> Bool {
  turn < place.turn or (turn == place.turn and level < place.level)
}

// A later subject has a working pin on this face, or on one before it.
pub spec fn is_kept_for_later(subject: Int, turn: Int, pins: [PinStatus]) -> Bool {
  any later, pin in pins {
    later > subject and pin is :works(pinned, _) and pinned <= turn
  }
}

// The shelf is before the start of this subject, or of an earlier one, that was told where to
// start.
pub spec fn is_skipped(
  subject: Int,
  turn: Int,
  level: Int,
  starts: [Place],
  pins: [PinStatus],
  plan: Plan,
) -> Bool {
  starts.size == pins.size == plan.subjects.size and any told, start in starts {
    told <= subject
      and (pins[told] is :works(_, _) or plan.subjects[told].start is not :straight_on)
      and comes_before(turn, level, start)
  }
}

// No book stands before its subject's start or an earlier one's, or on or after a later one's pin.
pub spec fn keep_to_starts(bays: [Bay], starts: [Place], pins: [PinStatus]) -> Bool {
  every turn, bay in bays {
    every stretch in bay.stretches {
      not is_kept_for_later(stretch.subject, turn, pins) and every told, start in starts {
        if told <= stretch.subject { not comes_before(turn, stretch.level, start) }
      }
    }
  }
}

// No shelf of the case is low enough for the subject.
pub spec fn is_out_of_reach(subject: Int, shelving: Shelving, plan: Plan) -> Bool {
  every level in 0..shelving.shelves { not is_within_reach(subject, shelving, level, plan) }
}

// A working pin is called too high just when its face is out of its subject's reach.
pub spec fn are_high_pins_found(pins: [PinStatus], bays: [Bay], plan: Plan) -> Bool {
  every subject, pin in pins {
    if pin is :works(turn, is_too_high) {
      turn < bays.size and is_too_high == is_out_of_reach(subject, bays[turn].shelving, plan)
    }
  }
}

// The face was empty when this subject's turn came.
pub spec fn is_empty_for(subject: Int, bay: Bay) -> Bool {
  every stretch in bay.stretches { stretch.subject >= subject }
}

// Pouring hasn't got past this shelf, and it's the kind of place that the subject's start asks for.
pub spec fn is_place_for(
  subject: Int,
  start: Start,
  turn: Int,
  level: Int,
  bays: [Bay],
  row_of: Map<Face, Size>,
) -> Bool {
  bay = bays.get(turn) else return false
  level < bay.shelving.shelves
    and (every earlier in 0..subject { not goes_past(bays, earlier, turn, level) })
    and match start {
      :straight_on => true
      :new_shelf => every stretch in bay.stretches {
        stretch.subject >= subject or stretch.level != level
      }
      :new_case => level == 0 and is_empty_for(subject, bay)
      :new_row => level == 0 and every other in bays {
        row_of.get(other.face) != row_of.get(bay.face) or is_empty_for(subject, other)
      }
    }
}

// A subject with a working pin starts at the top of that face. Any other goes on from the start of
// the one before it, to the first place for its own, or else to the next pin or the path's end.
pub spec fn starts_as_told(
  subject: Int,
  start: Start,
  starts: [Place],
  pins: [PinStatus],
  bays: [Bay],
  row_of: Map<Face, Size>,
) -> Bool {
  own = starts.get(subject) else return false
  if pins.get(subject) is some(:works(turn, _)) { return own.turn == turn and own.level == 0 }
  previous = starts.get(subject - 1) else Place { turn: 0, level: 0 }
  not comes_before(own.turn, own.level, previous)
    and (is_place_for(subject, start, own.turn, own.level, bays, row_of)
      or is_kept_for_later(subject, own.turn, pins)
      or own.turn == bays.size)
    and every turn, bay in bays {
      every level in 0..bay.shelving.shelves {
        if comes_before(turn, level, own) and not comes_before(turn, level, previous) {
          not is_place_for(subject, start, turn, level, bays, row_of)
            and not is_kept_for_later(subject, turn, pins)
        }
      }
    }
}

// A subject only goes past a shelf that's closed to it, or that a start or a pin keeps it off. It
// only overflows if that's so of all of them.
pub spec fn wastes_no_shelf(
  subject: Int,
  overflow: Int,
  bays: [Bay],
  starts: [Place],
  pins: [PinStatus],
  plan: Plan,
) -> Bool {
  every turn, bay in bays {
    every level in 0..bay.shelving.shelves {
      if overflow > 0 or goes_past(bays, subject, turn, level) {
        is_closed_to(subject, bays, turn, level, plan)
          or is_skipped(subject, turn, level, starts, pins, plan)
          or is_kept_for_later(subject, turn, pins)
      }
    }
  }
}
