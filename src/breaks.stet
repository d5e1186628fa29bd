// Finds the places where a browser who follows the books would lose the thread.
import ./floor { Face, Floor }
import ./walking { Walker }

pub type BreakKind =
  | leap(metres: Size)  // The next books are a long walk away.
  | cut_off             // There's no way to walk to them.
  | backwards           // They're further left in the row, where a browser would go right.

pub data Break { from: Face, to: Face, kind: BreakKind }

// Looking back two faces also catches a path that zigzags down an aisle, where one side runs
// backwards.
fn jumps_back(earlier: [Face], face: Face, row_of: Map<Face, Size>) -> Bool {
  earlier.last_items(2).last_where(other => row_of.get(other) == row_of.get(face)) is some(latest)
    and latest.metres_to_right() > face.metres_to_right()
}

// `sequence` is the faces that hold books, in order.
pub fn find(
  floor: Floor,
  sequence: [Face],
  row_of: Map<Face, Size>,
  longest_walk: Int,
) -> List<Break> {
  walker = Walker.new(floor)
  var breaks = List<Break>()
  for at in 1..sequence.size {
    (from, to) = (sequence[at - 1], sequence[at])
    match walker.distance(from.front(), to.front()) {
      none => breaks.push(Break { from, to, kind: :cut_off })
      some(metres) if metres > longest_walk => breaks.push(Break { from, to, kind: :leap(metres) })
      _ if jumps_back(sequence[..at], to, row_of) =>
        breaks.push(Break { from, to, kind: :backwards })
      _ => {}
    }
  }

  breaks
}
