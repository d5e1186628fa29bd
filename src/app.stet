// The state of the interface, and what the librarian can do to it. There are no ports here.
import ./floor { Case, Floor }
import ./grid { Direction, Room, Square }

pub data App {
  floor: Floor,
  cursor: Square = Square { x: 0, y: 0 },
  // A new case is like the last one that was placed or changed, so a row is quick to build.
  last_case: Case = Case { facing: :south, is_double_sided: false },
}

pub fn App.new() -> App { App { floor: Floor.new(Room {}) } }

pub fn App.move_cursor(edit self, direction: Direction) {
  next = @cursor.step(direction)
  if @floor.room.has(next) { @cursor = next }
}

fn App.put_case(edit self, case: Case) {
  @floor.place(@cursor, case)
  @last_case = case
}

// A case that's already at the cursor changes only its number of sides.
pub fn App.place_case(edit self, is_double_sided: Bool) {
  model = @floor.cases.get(@cursor) else @last_case
  @put_case(Case { ..model, is_double_sided })
}

pub fn App.turn_case(edit self) {
  case = @floor.cases.get(@cursor) else return
  @put_case(Case { ..case, facing: case.facing.right() })
}

pub fn App.remove_case(edit self) { @floor.remove(@cursor) }
