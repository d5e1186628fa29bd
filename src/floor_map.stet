// Draws the floor from above. Each square is a tile of four columns by two rows, which looks square
// on a terminal and has room for both faces of a case.
import extra/tui { Frame, Style }
import ./app { App }
import ./floor { Case }
import ./grid { Direction, Square }

pub const tile_columns = 4
pub const tile_rows = 2

data Cell { char: Char = ' ', style: Style = Style {} }

// The cells are in reading order.
data Tile { cells: [Cell; 8] = [Cell {}; 8] }

// The cells of the half of a tile that's on this side. They run from left to right for a reader who
// stands on that side and looks at the case.
table half(side: Direction) -> [Size; 4] {
  :south => [4, 5, 6, 7]
  :north => [3, 2, 1, 0]
  :east  => [6, 7, 2, 3]
  :west  => [0, 1, 4, 5]
}

const faint = Style { dim: true }

fn case_tile(case: Case) -> Tile {
  var tile = Tile {}
  for side in [case.facing, case.facing.opposite()] {
    char = if case.has_face(side) { '░' } else { '█' }
    for at in half(side) { tile.cells[at] = Cell { char, style: faint } }
  }

  tile
}

fn aisle_tile() -> Tile {
  var tile = Tile {}
  tile.cells[1] = Cell { char: '·', style: faint }
  tile
}

fn tile_at(app: App, square: Square) -> Tile {
  var tile = if app.floor.cases.get(square) is some(case) { case_tile(case) } else { aisle_tile() }
  if square == app.cursor {
    for edit cell in tile.cells {
      cell.style = Style { ..cell.style, reverse: true, dim: false }
    }
  }

  tile
}

// Returns the first square to show along one side, so that the cursor is near the middle of a room
// that doesn't fit.
fn first_shown(cursor: Int, room_side: Int, shown: Int) -> Int {
  (cursor - shown / 2).clamp(0, max(room_side - shown, 0))
}

pub fn draw(edit frame: Frame, app: App) {
  room = app.floor.room
  across = min(frame.columns / tile_columns, room.width)
  down = min(frame.rows / tile_rows, room.depth)
  left = first_shown(app.cursor.x, room.width, across)
  top = first_shown(app.cursor.y, room.depth, down)
  for y in 0..down {
    for x in 0..across {
      tile = tile_at(app, Square { x: left + x, y: top + y })
      for at, cell in tile.cells {
        column = x * tile_columns + at % tile_columns
        frame.put(column, y * tile_rows + at / tile_columns, "{cell.char}", cell.style)
      }
    }
  }
}
