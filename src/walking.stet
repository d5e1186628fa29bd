// Measures the shortest walk between two squares, around the cases.
import ./floor { Floor }
import ./grid { Square }

// The squares are numbered row by row, inside a ring of blocked ones that stands for the walls.
pub type Walker { stride: Size, is_blocked: List<Bool> }

fn Walker.index(self, square: Square) -> Int { (square.y + 1) * @stride + square.x + 1 }

pub fn Walker.new(floor: Floor) -> Walker {
  stride = floor.room.width + 2
  is_blocked = List.filled_by(stride * (floor.room.depth + 2), index => {
    not floor.is_open(Square { x: index % stride - 1, y: index / stride - 1 })
  })

  Walker { stride, is_blocked }
}

// Returns the metres between two open squares, or none if the cases cut one off from the other.
pub fn Walker.distance(self, from: Square, to: Square) -> Size? {
  goal = @index(to)
  var is_closed = copy @is_blocked, queue: List<Int> = [@index(from)], next = 0, metres = 0
  is_closed[queue[0]] = true
  while next < queue.size {
    // Each round takes all of the squares that are this far from the start.
    round_end = queue.size
    for position in next..round_end {
      at = queue[position]
      if at == goal { return metres }
      for neighbour in [at - 1, at + 1, at - @stride, at + @stride] {
        if not is_closed[neighbour] {
          is_closed[neighbour] = true
          queue.push(neighbour)
        }
      }
    }

    next = round_end
    metres += 1
  }

  none
}
