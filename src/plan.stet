// All that the librarian has entered. Everything else is worked out from it.
import json { Json }
import ./collection { Subject }
import ./floor { Case, Face, Floor }
import ./grid { Room, Square }
import ./settings { Settings }

pub data Plan { floor: Floor, subjects: List<Subject> = [], settings: Settings = Settings {} }
  where subjects.all(subject => is_pin_on(floor, subject)), "has a pin on a face that doesn't exist"

fn is_pin_on(floor: Floor, subject: Subject) -> Bool {
  floor.has_face(subject.pin else return true)
}

pub Plan is Json { is_saved = true }

pub fn Plan.new() -> Plan { Plan { floor: Floor.new(Room {}) } }

// ## Cases, which take their pins with them

// Replaces each pin that's on the case at this square.
fn repin(edit subjects: List<Subject>, square: Square, new_pin: fn(Face) -> Face?) {
  for edit subject in subjects {
    if subject.pin is some(face) and face.square == square { subject.pin = new_pin(face) }
  }
}

// If this replaces a case, the pins on any face that it lacks are cleared.
// allow(slow-guard): it goes through the subjects anyway.
pub fn Plan.put_case(edit self, square: Square, case: Case) {
  @floor.place(square, case)
  repin(edit @subjects, square, face => if case.has_face(face.direction) { face } else { none })
}

// allow(slow-guard): it goes through the subjects anyway.
pub fn Plan.remove_case(edit self, square: Square) {
  @floor.remove(square)
  repin(edit @subjects, square, _ => none)
}

// allow(slow-guard): it goes through the subjects anyway.
pub fn Plan.turn_case(edit self, square: Square) {
  case = @floor.cases.get(square) else panic("there's a case to turn")
  @floor.place(square, Case { ..case, facing: case.facing.right() })
  repin(edit @subjects, square, face => Face { ..face, direction: face.direction.right() })
}

// allow(slow-guard): it goes through the subjects anyway.
pub fn Plan.move_case(edit self, from: Square, to: Square) {
  require to == from or not @floor.cases.has(to)

  case = @floor.cases.get(from) else panic("there's a case to move")
  @floor.remove(from)
  @floor.place(to, case)
  repin(edit @subjects, from, face => Face { ..face, square: to })
}
