// Draws the floor from above. Each square is a tile of four columns by two rows, which looks square
// on a terminal and has room for both faces of a case.
import extra/tui { Frame, Style }
import ./app { App }
import ./breaks { Break }
import ./floor { Case, Face, Floor }
import ./grid { Direction, Room, Square }
import ./layout { Bay, Layout }
import ./palette { faint }
import ./plan { Plan }
import ./route

pub const tile_columns = 4
pub const tile_rows = 2

data Cell { char: Char = ' ', style: Style = Style {} }

// The cells are in reading order.
data Tile { cells: [Cell; 8] = [Cell {}; 8] }

// The cells of the half of a tile that's on this side. They run from left to right for a reader who
// stands on that side and looks at the case.
table half(side: Direction) -> [Size; 4] {
  :south => [4, 5, 6, 7]
  :north => [3, 2, 1, 0]
  :east  => [6, 7, 2, 3]
  :west  => [0, 1, 4, 5]
}

// Returns the cell at which a number starts if it's to be in the corner where a face begins.
fn number_start(side: Direction, digits: Size) -> Int {
  match side {
    :south => 4
    :north => 4 - digits
    :east => 6
    :west => 0
  }
}

// The path keeps to the left of a square, so a walk down an aisle and back shows as two lanes.
table lane(heading: Direction) -> (Size, Char) {
  :north => (0, '↑')
  :east  => (2, '→')
  :south => (7, '↓')
  :west  => (5, '←')
}

// The cell of the square in front of a face where that face's mark goes. No lane uses these.
table mark_cell(face_direction: Direction) -> Size {
  :south => 1
  :north => 6
  :east  => 4
  :west  => 3
}

const mark_style = Style { color: :numbered(231), background: :numbered(160), bold: true }
const empty_style = Style { color: :numbered(16), background: :numbered(250) }
const path_style = Style { color: :cyan }

// The part of the room that's on the screen.
data Window { corner: Square, across: Size, down: Size, tiles: List<Tile> }

// Returns none if the square is out of sight.
fn Window.tile(self, square: Square) -> edit Tile? {
  (x, y) = (square.x - @corner.x, square.y - @corner.y)
  if 0 <= x < @across and 0 <= y < @down { @tiles[y * @across + x] } else { none }
}

fn Window.set(edit self, square: Square, at: Size, cell: Cell) {
  if edit @tile(square) is some(tile) { tile.cells[at] = cell }
}

fn Window.square_at(self, index: Size) -> Square {
  Square { x: @corner.x + index % @across, y: @corner.y + index / @across }
}

// A face's cells fill up like a gauge, and each shows the subject at the middle of its share.
fn gauge_cell(bay: Bay, cell: Size) -> Cell {
  filled = bay.filled()
  cells = if filled == 0 { 0 } else { (filled * 4).ceil_div(bay.capacity) }
  if cell >= cells { return Cell { char: '_', style: empty_style } }
  subject =
    bay.subject_at((2 * cell + 1) * filled / (2 * cells)) else panic("that's within its books")
  Cell { char: palette.letter(subject), style: palette.style(subject) }
}

fn Window.paint_case(edit self, square: Square, case: Case, layout: Layout) {
  for side in [case.facing, case.facing.opposite()] {
    bay = layout.bay(Face { square, direction: side })
    bare = Cell { char: if case.has_face(side) { '░' } else { '█' }, style: faint }
    for cell, at in half(side) {
      @set(square, at, if bay is some(on_path) { gauge_cell(on_path, cell) } else { bare })
    }
  }
}

fn Window.paint_floor(edit self, floor: Floor, layout: Layout) {
  for index in 0..@tiles.size {
    square = @square_at(index)
    if floor.cases.get(square) is some(case) {
      @paint_case(square, case, layout)
    } else {
      @set(square, 1, Cell { char: '·', style: faint })
    }
  }
}

// A row's number takes the place of the first letters at its left end, and keeps their colors.
// There's only room for two digits. The front view names any row.
fn Window.paint_row_numbers(edit self, layout: Layout) {
  for index, row in layout.rows {
    face = row.faces[0]
    if not row.faces.any(other => layout.turn_of.has(other)) { continue }
    edit tile = @tile(face.square) else continue
    digits = "{index + 1}".char_list()
    if digits.size > 2 { continue }
    for place, digit in digits {
      edit cell = tile.cells[number_start(face.direction, digits.size) + place]
      cell = Cell { char: digit, style: Style { ..cell.style, bold: true } }
    }
  }
}

// A pin's mark takes the place of its face's last letter, which no row number does.
fn Window.paint_pin(edit self, face: Face, char: Char) {
  edit tile = @tile(face.square) else return
  edit cell = tile.cells[half(face.direction)[3]]
  cell = Cell { char, style: Style { ..cell.style, bold: true, dim: false } }
}

// If a face has a working pin, its ignored ones belong to later subjects. So they're painted later,
// and the working one doesn't hide the trouble.
fn Window.paint_pins(edit self, plan: Plan, layout: Layout) {
  for at, subject in plan.subjects {
    @paint_pin(subject.pin else continue, palette.pin_mark(layout.pins[at].trouble()))
  }
}

fn Window.paint_path(edit self, path: [Square]) {
  for square in path { @set(square, 1, Cell {}) }
  for step, square in path {
    if route.heading_from(path, step) is some(heading) {
      (at, char) = lane(heading)
      @set(square, at, Cell { char, style: path_style })
    } else {
      @set(square, 6, Cell { char: '○', style: path_style })
    }
  }

  if path.first() is some(start) { @set(start, 1, Cell { char: '●', style: path_style }) }
}

// Draws a straight line of dots, two to a metre, wherever the floor is bare.
fn Window.paint_leap(edit self, from: Square, to: Square) {
  (dx, dy) = (to.x - from.x, to.y - from.y)
  dots = 2 * max(dx.abs(), dy.abs())
  for dot in 1..dots {
    column = from.x * tile_columns + 1 + (dx * tile_columns * dot + dots / 2).floor_div(dots)
    row = from.y * tile_rows + (dy * tile_rows * dot + dots / 2).floor_div(dots)
    edit tile = @tile(Square { x: column / tile_columns, y: row / tile_rows }) else continue
    edit cell = tile.cells[row % tile_rows * tile_columns + column % tile_columns]
    if cell.char is ' ' | '·' { cell = Cell { char: '•', style: palette.trouble } }
  }
}

fn Window.mark(edit self, face: Face, char: Char) {
  @set(face.front(), mark_cell(face.direction), Cell { char, style: mark_style })
}

// Leaps are marked last, so that nothing hides one.
fn Window.paint_breaks(edit self, breaks: [Break]) {
  for found in breaks {
    if found.kind is :backwards { @mark(found.to, '?') }
  }

  for found in breaks.filter(other => other.kind is not :backwards) {
    @paint_leap(found.from.front(), found.to.front())
    @mark(found.from, '!')
    @mark(found.to, '!')
  }
}

// Returns the first square to show along one side, so that the cursor is near the middle of a room
// that doesn't fit.
fn first_shown(cursor: Int, room_side: Int, shown: Int) -> Int {
  (cursor - shown / 2).clamp(0, max(room_side - shown, 0))
}

fn Window.around(cursor: Square, room: Room, frame: Frame) -> Window {
  across = min(frame.columns / tile_columns, room.width)
  down = min(frame.rows / tile_rows, room.depth)
  corner = Square {
    x: first_shown(cursor.x, room.width, across),
    y: first_shown(cursor.y, room.depth, down),
  }

  Window { corner, across, down, tiles: List.filled(across * down, Tile {}) }
}

fn Window.copy_to(self, edit frame: Frame, cursor: Square) {
  for index, tile in @tiles {
    is_cursor = @square_at(index) == cursor
    for at, cell in tile.cells {
      column = index % @across * tile_columns + at % tile_columns
      row = index / @across * tile_rows + at / tile_columns
      style = if is_cursor { Style { ..cell.style, reverse: true, dim: false } } else { cell.style }
      frame.put(column, row, "{cell.char}", style)
    }
  }
}

pub fn draw(edit frame: Frame, app: App) {
  var window = Window.around(app.cursor, app.plan.floor.room, frame)
  window.paint_floor(app.plan.floor, app.layout)
  window.paint_row_numbers(app.layout)
  window.paint_pins(app.plan, app.layout)
  window.paint_path(app.plan.floor.path)
  window.paint_breaks(app.layout.breaks)
  if app.mode is :carrying(from) and app.plan.floor.is_open(app.cursor) {
    case = app.plan.floor.cases.get(from) else panic("a case stays where it was while it's carried")
    window.paint_case(app.cursor, case, app.layout)
  }

  window.copy_to(edit frame, app.cursor)
}
