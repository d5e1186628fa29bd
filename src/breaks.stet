// Finds the places where a browser who follows the books would lose the thread.
import ./floor { Face, Floor }
import ./walking { Walker }

pub type BreakKind =
  | leap(metres: Size)  // The next books are a long walk away.
  | cut_off             // There's no way to walk to them.
  | backwards           // They're in the case to the left, where a browser would go right.

pub data Break { from: Face, to: Face, kind: BreakKind }

// `sequence` is the faces that hold books, in order.
pub fn find(floor: Floor, sequence: [Face], longest_walk: Int) -> List<Break> {
  walker = Walker.new(floor)
  var breaks = List<Break>()
  for at in 1..sequence.size {
    (from, to) = (sequence[at - 1], sequence[at])
    match walker.distance(from.front(), to.front()) {
      none => breaks.push(Break { from, to, kind: :cut_off })
      some(metres) if metres > longest_walk => breaks.push(Break { from, to, kind: :leap(metres) })

      // Looking back two faces also catches a path that zigzags down an aisle, where one side runs
      // backwards.
      _ if sequence[..at].last_items(2).has(to.on_right()) => {
        breaks.push(Break { from, to, kind: :backwards })
      }
      _ => {}
    }
  }

  breaks
}
