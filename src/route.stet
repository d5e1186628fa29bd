// The order in which the path passes the faces of the cases.
//
// A reader who follows a row from left to right has the shelves on their left hand. So a face takes
// its turn when the path first passes with it on the left, and a walk down an aisle and back gives
// one side and then the other. A face that's only ever passed on the right takes its turn when it's
// first passed.
import ./floor { Face, Floor }
import ./grid { Direction, Square }

data Sighting { face: Face, is_on_left: Bool }

// Returns the direction in which the path leaves this step, or none if it ends or skips there.
pub fn heading_from(path: [Square], step: Int) -> Direction? {
  (try path.get(step)).direction_to(try path.get(step + 1))
}

// Returns the faces that look onto one step of the path, clockwise from behind the walker. Those
// that come before the way out are on the left hand, which at a dead end is all of them.
fn sightings_at(floor: Floor, step: Size) -> List<Sighting> {
  leaving = heading_from(floor.path, step)
  arriving = heading_from(floor.path, step - 1) else leaving else Direction.east
  way_out = leaving else arriving
  var sightings = List<Sighting>(), is_on_left = true
  for toward in [arriving.opposite(), arriving.left(), arriving, arriving.right()] {
    if toward == way_out and toward != arriving.opposite() { is_on_left = false }
    face = Face { square: floor.path[step].step(toward), direction: toward.opposite() }
    if floor.has_face(face) { sightings.push(Sighting { face, is_on_left }) }
  }

  sightings
}

// Returns each face that the path passes, once.
pub fn faces_in_order(floor: Floor) -> List<Face> {
  var sightings = List<Sighting>()
  for step in 0..floor.path.size { sightings.append(sightings_at(floor, step)) }

  on_left = Set.of(sightings.filter(seen => seen.is_on_left).map(seen => seen.face))
  var faces = Set<Face>()
  for seen in sightings {
    if seen.is_on_left or not on_left.has(seen.face) { faces.add(seen.face) }
  }

  faces.keys()
}
