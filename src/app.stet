// The state of the interface, and what the librarian can do to it. There are no ports here.
import ./floor { Case, Floor }
import ./grid { Direction, Room, Square }

// What the arrow keys do on the floor.
pub type Mode = arranging | drawing

pub data App {
  floor: Floor,
  cursor: Square = Square { x: 0, y: 0 },
  mode: Mode = :arranging,
  // Says why the last key did nothing, or what it did.
  notice: Text = "",
  // A new case is like the last one that was placed or changed, so a row is quick to build.
  last_case: Case = Case { facing: :south, is_double_sided: false },
}

pub fn App.new() -> App { App { floor: Floor.new(Room {}) } }

pub fn App.move_cursor(edit self, direction: Direction) {
  next = @cursor.step(direction)
  if @floor.room.has(next) { @cursor = next }
}

fn App.put_case(edit self, case: Case) {
  @floor.place(@cursor, case)
  @last_case = case
}

// A case that's already at the cursor changes only its number of sides.
pub fn App.place_case(edit self, is_double_sided: Bool) {
  model = @floor.cases.get(@cursor) else @last_case
  @put_case(Case { ..model, is_double_sided })
}

pub fn App.turn_case(edit self) {
  case = @floor.cases.get(@cursor) else return
  @put_case(Case { ..case, facing: case.facing.right() })
}

pub fn App.remove_case(edit self) { @floor.remove(@cursor) }

// The path carries on from the cursor, wherever it ended before.
pub fn App.start_drawing(edit self) {
  if @floor.extend_path(@cursor) {
    @mode = :drawing
  } else {
    @notice = "The path runs in front of the cases. Start it on open floor."
  }
}

pub fn App.draw_step(edit self, direction: Direction) {
  next = @cursor.step(direction)
  if @floor.extend_path(next) { @cursor = next }
}

pub fn App.erase_step(edit self) {
  if @floor.path.is_empty() { return }
  @floor.shorten_path(@floor.path.size - 1)
  if @floor.path.last() is some(end) { @cursor = end } else { @mode = :arranging }
}

// Erases the path from its last visit to the cursor, so that the rest can be drawn again.
pub fn App.cut_path(edit self) {
  if @floor.path.find_last_where(square => square == @cursor) is some(step) {
    @floor.shorten_path(step)
  } else {
    @notice = "Put the cursor on the path, to erase it from there to its end."
  }
}
