// The order in which the path passes the faces of the cases.
//
// A reader who follows a row from left to right has the shelves on their left hand. So a face takes
// its turn when the path first passes with it on the left, and a walk down an aisle and back gives
// one side and then the other. A face that's only ever passed on the right takes its turn when it's
// first passed.
import ./floor { Face, Floor }
import ./grid { Direction, Square }

data Sighting { face: Face, is_on_left: Bool }

spec fn is_passed(face: Face, floor: Floor) -> Bool {
  floor.has_face(face) and any square in floor.path { face.looks_onto(square) }
}

// The list has each face that the path passes, once, and no other.
spec fn has_each_passed_face(faces: [Face], floor: Floor) -> Bool {
  opaque
  (every face: Face { faces.has(face) == is_passed(face, floor) })
    and every later in 0..faces.size {
      every earlier in 0..later { faces[earlier] != faces[later] }
    }
}

// The path passes `first`, and then `second` at that step or a later one.
spec fn leads(first: Face, second: Face, path: [Square]) -> Bool {
  any step, square in path {
    second.looks_onto(square) and any earlier in 0..=step { first.looks_onto(path[earlier]) }
  }
}

// Nobody has to walk the path backwards to get from a face to a later one.
spec fn follows_path(faces: [Face], path: [Square]) -> Bool {
  opaque
  every later in 0..faces.size {
    every earlier in 0..later { leads(faces[earlier], faces[later], path) }
  }
}

// Returns the direction in which the path leaves this step, or none if it ends or skips there.
pub fn heading_from(path: [Square], step: Int) -> Direction? {
  (try path.get(step)).direction_to(try path.get(step + 1))
}

// Returns the faces that look onto one step of the path, clockwise from behind the walker. Those
// that come before the way out are on the left hand, which at a dead end is all of them.
fn sightings_at(floor: Floor, step: Size) -> List<Sighting> {
  require step < floor.path.size
  claim every seen in result {
    floor.has_face(seen.face) and seen.face.looks_onto(floor.path[step])
  }

  claim every face: Face {
    if floor.has_face(face) and face.looks_onto(floor.path[step]) {
      any seen in result { seen.face == face }
    }
  }

  leaving = heading_from(floor.path, step)
  arriving = heading_from(floor.path, step - 1) else leaving else Direction.east
  way_out = leaving else arriving
  var sightings = List<Sighting>(), is_on_left = true
  for toward in [arriving.opposite(), arriving.left(), arriving, arriving.right()] {
    if toward == way_out and toward != arriving.opposite() { is_on_left = false }
    face = Face { square: floor.path[step].step(toward), direction: toward.opposite() }
    if floor.has_face(face) { sightings.push(Sighting { face, is_on_left }) }
  }

  sightings
}

fn all_sightings(floor: Floor) -> List<Sighting> {
  claim every seen in result { is_passed(seen.face, floor) }
  claim every face: Face {
    if is_passed(face, floor) {
      any seen in result { seen.face == face }
    }
  }

  claim every later in 0..result.size {
    every earlier in 0..later { leads(result[earlier].face, result[later].face, floor.path) }
  }

  var sightings = List<Sighting>()
  for step in 0..floor.path.size {
    invariant every seen in sightings {
      any earlier in 0..step { seen.face.looks_onto(floor.path[earlier]) }
    }

    sightings.append(sightings_at(floor, step))
  }

  sightings
}

pub fn faces_in_order(floor: Floor) -> List<Face> {
  claim has_each_passed_face(result, floor)
  claim follows_path(result, floor.path)

  sightings = all_sightings(floor)
  on_left = Set.of(sightings.filter(seen => seen.is_on_left).map(seen => seen.face))
  var faces = Set<Face>()
  for at, seen in sightings {
    invariant every face in faces.keys() {
      any earlier in 0..at { sightings[earlier].face == face }
    }

    invariant every earlier in sightings[..at] {
      if earlier.is_on_left or not on_left.has(earlier.face) { faces.has(earlier.face) }
    }

    invariant follows_path(faces.keys(), floor.path)

    if seen.is_on_left or not on_left.has(seen.face) { faces.add(seen.face) }
  }

  faces.keys()
}
