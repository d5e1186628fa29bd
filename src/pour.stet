// Pours the subjects through a line of shelves, in order.
import ./collection { Length, Start, Subject }
import ./floor { ShelfWidth }
import ./settings { Settings }

// `top` is the height of the top of the shelf's opening, which is as high as a book on it can
// reach. Level 0 is the top shelf of a face, and `row` is the row that the face is in.
pub data Shelf { width: ShelfWidth, top: Int, level: Size, row: Size }

// A point in the line of shelves. `offset` is in centimetres from the shelf's left end, as seen
// from the front.
pub data Spot { shelf: Size, offset: Size }

// What the working pins allow a subject. `pin` is the shelf that it's pinned to. It has to stop
// short of `end`, which is the shelf of the next working pin, or else the end of the line.
pub data Bounds { pin: Size?, end: Size }

// The stretch of one shelf that a subject fills, between two offsets.
pub data Piece { shelf: Size, start: Size, end: Size }

pub fn Piece.length(self) -> Int { @end - @start }

// Where one subject landed. It was poured from `from`, and pouring has then got to `reached`.
pub data Placement { from: Spot, pieces: List<Piece>, overflow: Length, reached: Spot }

spec fn comes_before(first: Piece, second: Piece) -> Bool {
  first.shelf < second.shelf or (first.shelf == second.shelf and first.end <= second.start)
}

spec fn starts_after(piece: Piece, spot: Spot) -> Bool {
  spot.shelf < piece.shelf or (spot.shelf == piece.shelf and spot.offset <= piece.start)
}

spec fn ends_by(piece: Piece, spot: Spot) -> Bool {
  piece.shelf < spot.shelf or (piece.shelf == spot.shelf and piece.end <= spot.offset)
}

spec fn is_in_order(pieces: [Piece]) -> Bool {
  every later in 0..pieces.size {
    every earlier in 0..later { comes_before(pieces[earlier], pieces[later]) }
  }
}

// Each subject runs forward, and comes after all of those that are listed before it.
pub spec fn are_in_order(placements: [Placement]) -> Bool {
  (every placement in placements { is_in_order(placement.pieces) })
    and every later in 0..placements.size {
      every earlier in 0..later {
        every first in placements[earlier].pieces {
          every second in placements[later].pieces { comes_before(first, second) }
        }
      }
    }
}

pub spec fn length_of(pieces: [Piece]) -> Int { pieces.sum(piece => piece.end - piece.start) }

spec fn leaves_room_to_grow(width: ShelfWidth, filled: Int, settings: Settings) -> Bool {
  (width - filled) * 100 >= width * settings.growth_percent
}

spec fn is_too_high(shelf: Shelf, subject: Subject, settings: Settings) -> Bool {
  subject.is_childrens and shelf.top > settings.childrens_height
}

spec fn is_allowed(piece: Piece, shelves: [Shelf], subject: Subject, settings: Settings) -> Bool {
  piece.shelf < shelves.size
    and piece.start < piece.end
    and leaves_room_to_grow(shelves[piece.shelf].width, piece.end, settings)
    and not is_too_high(shelves[piece.shelf], subject, settings)
}

// The placement has reached the end of its last piece, or is still where it began if it has none.
spec fn stops_at_last_book(placement: Placement) -> Bool {
  if placement.pieces.last() is some(last) {
    placement.reached.shelf == last.shelf and placement.reached.offset == last.end
  } else {
    placement.reached == placement.from
  }
}

// One more centimetre of the subject wouldn't fit on this shelf, which is at or after the spot.
pub spec fn is_used_up(
  shelves: [Shelf],
  index: Int,
  spot: Spot,
  subject: Subject,
  settings: Settings,
) -> Bool {
  if index < 0 or index >= shelves.size { return true }
  filled = if index == spot.shelf { spot.offset } else { 0 }
  is_too_high(shelves[index], subject, settings)
    or not leaves_room_to_grow(shelves[index].width, filled + 1, settings)
}

spec fn has_no_room_after(
  spot: Spot,
  end: Int,
  shelves: [Shelf],
  subject: Subject,
  settings: Settings,
) -> Bool {
  every index in spot.shelf..end { is_used_up(shelves, index, spot, subject, settings) }
}

// Each piece starts right after the last book, or at the left end of a later shelf.
spec fn is_packed_left(pieces: [Piece], from: Spot) -> Bool {
  every piece in pieces {
    piece.start == if piece.shelf == from.shelf { from.offset } else { 0 }
  }
}

// One of the pieces leaves nothing of this shelf but its room to grow.
pub spec fn fills(pieces: [Piece], shelves: [Shelf], index: Int, settings: Settings) -> Bool {
  0 <= index < shelves.size and any piece in pieces {
    piece.shelf == index and not leaves_room_to_grow(shelves[index].width, piece.end + 1, settings)
  }
}

// The subject filled every shelf that it went past, apart from those that could take none of it.
spec fn skips_nothing(
  placement: Placement,
  shelves: [Shelf],
  subject: Subject,
  settings: Settings,
) -> Bool {
  every index in placement.from.shelf..placement.reached.shelf {
    is_used_up(shelves, index, placement.from, subject, settings)
      or fills(placement.pieces, shelves, index, settings)
  }
}

// Returns how many centimetres of a shelf of this width may hold books.
pub fn capacity(width: ShelfWidth, settings: Settings) -> Size {
  claim leaves_room_to_grow(width, result, settings)
  claim not leaves_room_to_grow(width, result + 1, settings)

  width * (100 - settings.growth_percent) / 100
}

pub fn is_low_enough(top: Int, subject: Subject, settings: Settings) -> Bool {
  not subject.is_childrens or top <= settings.childrens_height
}

// A shelf is only passed over once a book has gone on a later one. So children's books that have no
// low shelf left don't use up the high shelves for the subjects after them.
fn pour_subject(
  shelves: [Shelf],
  subject: Subject,
  settings: Settings,
  from: Spot,
  end: Size,
) -> Placement {
  require end <= shelves.size
  claim result.from == from
  claim length_of(result.pieces) + result.overflow == subject.length
  claim is_in_order(result.pieces)
  claim every piece in result.pieces {
    is_allowed(piece, shelves, subject, settings)
      and starts_after(piece, from)
      and piece.shelf < end
      and ends_by(piece, result.reached)
  }

  claim is_packed_left(result.pieces, from)
  claim skips_nothing(result, shelves, subject, settings)
  claim stops_at_last_book(result)
  claim if result.overflow > 0 {
    has_no_room_after(result.reached, end, shelves, subject, settings)
  }

  var pieces = List<Piece>(), left: Length = subject.length, reached = from
  for index in from.shelf..end {
    // Whatever isn't on a shelf yet is in `left`, which becomes the overflow.
    invariant length_of(pieces) + left == subject.length
    invariant every piece in pieces { piece.shelf < index }
    invariant every passed in from.shelf..index {
      is_used_up(shelves, passed, from, subject, settings)
        or fills(pieces, shelves, passed, settings)
        or (left == 0 and passed >= reached.shelf)
    }

    if left == 0 { break }
    start = if index == from.shelf { from.offset } else { 0 }
    length = min(capacity(shelves[index].width, settings) - start, left)
    if length > 0 and is_low_enough(shelves[index].top, subject, settings) {
      pieces.push(Piece { shelf: index, start, end: start + length })
      reached = Spot { shelf: index, offset: start + length }
      left -= length
    }
  }

  Placement { from, pieces, overflow: left, reached }
}

// Whether an empty shelf, with no books after it, is the kind of place that this start asks for.
fn Shelf.can_begin(self, start: Start, used_rows: Set<Size>) -> Bool {
  match start {
    :straight_on | :new_shelf => true
    :new_case => @level == 0
    :new_row => @level == 0 and not used_rows.has(@row)
  }
}

pub spec fn first_empty_shelf(reached: Spot) -> Int {
  if reached.offset == 0 { reached.shelf } else { reached.shelf + 1 }
}

// Returns where a subject with this start begins. If there's no such place before `end`, that's
// where it begins, so that it overflows and so do those after it.
fn go_on(shelves: [Shelf], start: Start, used_rows: Set<Size>, reached: Spot, end: Size) -> Spot {
  proved require first_empty_shelf(reached) <= end <= shelves.size
  claim if start is :straight_on {
    result == reached
  } else {
    result.offset == 0
      and first_empty_shelf(reached) <= result.shelf <= end
      and (result.shelf == end or shelves[result.shelf].can_begin(start, used_rows))
      and every index in first_empty_shelf(reached)..result.shelf {
        not shelves[index].can_begin(start, used_rows)
      }
  }

  if start is :straight_on { return reached }
  first = if reached.offset == 0 { reached.shelf } else { reached.shelf + 1 }
  for index in first..end {
    if shelves[index].can_begin(start, used_rows) { return Spot { shelf: index, offset: 0 } }
  }

  Spot { shelf: end, offset: 0 }
}

const first_spot = Spot { shelf: 0, offset: 0 }

// Where pouring has got to, before the subject at this position.
pub spec fn reached_before(placements: [Placement], at: Int) -> Spot {
  if 0 < at <= placements.size { placements[at - 1].reached } else { first_spot }
}

// A subject before this position has books in the row.
pub spec fn is_row_used(row: Int, placements: [Placement], at: Int, shelves: [Shelf]) -> Bool {
  any earlier, placement in placements {
    earlier < at and any piece in placement.pieces {
      piece.shelf < shelves.size and shelves[piece.shelf].row == row
    }
  }
}

pub spec fn is_start(
  start: Start,
  index: Int,
  placements: [Placement],
  at: Int,
  shelves: [Shelf],
) -> Bool {
  0 <= index < shelves.size and match start {
    :straight_on | :new_shelf => true
    :new_case => shelves[index].level == 0
    :new_row =>
      shelves[index].level == 0 and not is_row_used(shelves[index].row, placements, at, shelves)
  }
}

// The subject at this position is poured from its pin, or else from the first place for its start.
pub spec fn begins_at(
  from: Spot,
  placements: [Placement],
  at: Int,
  shelves: [Shelf],
  start: Start,
  bounds: Bounds,
) -> Bool {
  if bounds.pin is some(shelf) { return from.shelf == shelf and from.offset == 0 }
  reached = reached_before(placements, at)
  if start is :straight_on { return from == reached }
  from.offset == 0
    and first_empty_shelf(reached) <= from.shelf <= bounds.end
    and (from.shelf == bounds.end or is_start(start, from.shelf, placements, at, shelves))
    and every index in first_empty_shelf(reached)..from.shelf {
      not is_start(start, index, placements, at, shelves)
    }
}

pub spec fn begin_as_told(
  placements: [Placement],
  shelves: [Shelf],
  subjects: [Subject],
  bounds: [Bounds],
) -> Bool {
  placements.size <= subjects.size
    and placements.size <= bounds.size
    and every at, placement in placements {
      begins_at(placement.from, placements, at, shelves, subjects[at].start, bounds[at])
    }
}

// Each subject leaves no gap on a shelf, and pouring gets as far as its last book.
pub spec fn follow_on(placements: [Placement]) -> Bool {
  every placement in placements {
    is_packed_left(placement.pieces, placement.from) and stops_at_last_book(placement)
  }
}

// Pouring never goes back, and no subject's books are outside its bounds.
pub spec fn stay_in_bounds(placements: [Placement], bounds: [Bounds]) -> Bool {
  placements.size <= bounds.size and every at, placement in placements {
    reached_before(placements, at).shelf <= placement.from.shelf <= placement.reached.shelf
      and first_empty_shelf(placement.reached) <= bounds[at].end
      and (every piece in placement.pieces { placement.from.shelf <= piece.shelf < bounds[at].end })
      and every earlier in 0..at {
        placements[earlier].from.shelf <= placement.from.shelf
          and every piece in placements[earlier].pieces {
            ends_by(piece, reached_before(placements, at))
          }
      }
  }
}

// No subject goes past a shelf that could take more of it, or overflows while one is left to it.
pub spec fn waste_nothing(
  placements: [Placement],
  shelves: [Shelf],
  subjects: [Subject],
  bounds: [Bounds],
  settings: Settings,
) -> Bool {
  placements.size == subjects.size == bounds.size and every at, placement in placements {
    skips_nothing(placement, shelves, subjects[at], settings)
      and (placement.overflow == 0
        or has_no_room_after(placement.reached, bounds[at].end, shelves, subjects[at], settings))
  }
}

// A pin is where the subjects before it end, and those that follow it share its end.
pub spec fn are_chained(bounds: [Bounds], shelf_count: Int) -> Bool {
  every at, own in bounds {
    (own.pin else own.end) <= own.end <= shelf_count
      and (at == 0 or bounds[at - 1].end == (own.pin else own.end))
  }
}

// Returns one placement for each subject.
pub fn pour(
  shelves: [Shelf],
  subjects: [Subject],
  bounds: [Bounds],
  settings: Settings,
) -> List<Placement> {
  proved require bounds.size == subjects.size and are_chained(bounds, shelves.size)
  claim result.size == subjects.size

  // Every centimetre is either placed or reported as overflow.
  claim every at, placement in result {
    length_of(placement.pieces) + placement.overflow == subjects[at].length
  }

  claim are_in_order(result)

  // Every shelf keeps its room to grow, and children's books are never too high.
  claim every at, placement in result {
    every piece in placement.pieces { is_allowed(piece, shelves, subjects[at], settings) }
  }

  claim begin_as_told(result, shelves, subjects, bounds)
  claim stay_in_bounds(result, bounds)
  claim follow_on(result)
  claim waste_nothing(result, shelves, subjects, bounds, settings)

  var placements = List<Placement>(), reached = first_spot, used_rows = Set<Size>()
  for at, subject in subjects {
    invariant reached == (placements.last()?.reached else first_spot)
    invariant every placement in placements {
      placement.from.shelf <= reached.shelf
        and every piece in placement.pieces { ends_by(piece, reached) }
    }

    invariant every row: Size {
      used_rows.has(row) == is_row_used(row, placements, at, shelves)
    }

    invariant begin_as_told(placements, shelves, subjects, bounds)
    invariant stay_in_bounds(placements, bounds)

    Bounds { pin, end } = bounds[at]
    from = match pin {
      some(shelf) => Spot { shelf, offset: 0 }
      none => go_on(shelves, subject.start, used_rows, reached, end)
    }

    prove begins_at(from, placements, at, shelves, subject.start, bounds[at])
    placement = pour_subject(shelves, subject, settings, from, end)
    used_rows.extend(placement.pieces.map(piece => shelves[piece.shelf].row))
    reached = placement.reached
    placements.push(placement)
  }

  placements
}
