import random
import ./collection { Length, Subject }
import ./generators { Scatter, plan_with_rows, plan_with_starts_and_pins }
import ./grid { Direction, Square }
import ./layout { Layout }
import ./librarian { Librarian, answers }
import ./plan { Plan }
import ./sketch { plan_of, sketch, walk }

fn walked(rows: [Str], x: Int, y: Int, moves: Str, length: Length = 100_000) -> Plan {
  var floor = sketch(rows)
  walk(edit floor, x, y, moves)
  plan_of(floor, [("Art", length)])
}

fn kinds(plan: Plan) -> List<BreakKind> { Layout.of(plan).breaks.map(found => found.kind) }

test "going round the end of a row isn't a leap, but a metre more is" {
  expect kinds(walked(["...", "==.", "..."], 0, 2, "eennww")) == []
  expect kinds(walked(["v....v", "......"], 0, 1, "eeeee")) == [:leap(5)]
}

test "a leap is measured around the cases" {
  var plan = walked([".....", "=====", "....."], 2, 2, "")
  walk(edit plan.floor, 2, 0, "")
  expect kinds(plan) == [:cut_off]
  plan.floor.remove(Square { x: 0, y: 1 })
  expect kinds(plan) == [:leap(6)]
}

test "there's no leap to a case that has no books" {
  expect kinds(walked(["v....v", "......"], 0, 1, "eeeee", length: 432)) == []
}

test "cases that children's books pass over make a leap" {
  var plan = walked(["vvvvvv", "......"], 0, 1, "eeeee")
  plan.subjects[0].is_childrens = true
  plan.settings.childrens_height = 100
  for x in 1..5 {
    square = Square { x, y: 0 }
    var case = copy plan.floor.cases.get(square) else panic("it's in the sketch")
    case.shelving.spacing = 100
    plan.floor.place(square, case)
  }

  expect kinds(plan) == [:leap(5)]
}

test "a row that's passed the wrong way runs backwards, even in a zigzag" {
  expect kinds(walked(["vvv", "..."], 2, 1, "ww")) == [:backwards, :backwards]
  expect kinds(walked(["vv", "..", "^^"], 0, 1, "e")) == [:backwards]
  expect kinds(walked(["vv", "..", "^^"], 0, 1, "ew")) == []
}

test "a leap is drawn across the floor, and n describes it" {
  var librarian = Librarian.new(walked(["v....v", "......"], 0, 1, "eeeee"))
  expect librarian.tiles(0, 1, 6)[0] == " !→• •→• •→• •→• •→• !  "
  expect librarian.line_with("Floor").ends_with("1 break")
  librarian.press("nn")
  expect librarian.screen.contains("1 of 1: A leap of 5 m from row 1 to row 2, within Art.")
  expect librarian.app.cursor == Square { x: 0, y: 1 }
  librarian.press("o" + answers(["20", "130", "5"]) + "n")
  expect librarian.screen.contains("The sequence has no breaks.")
}

// Grows the set of squares that can be reached, a metre at a time.
fn plain_distance(floor: Floor, from: Square, to: Square) -> Int? {
  var reached = Set.of([from])
  for metres in 0..floor.room.width * floor.room.depth {
    if reached.has(to) { return metres }
    for square in reached.keys() {
      reached.extend(Direction.all.map(way => square.step(way)).filter(next => floor.is_open(next)))
    }
  }

  none
}

// Returns the faces that a reader passes on going along the row from this one, to its end.
fn rest_of_row(floor: Floor, face: Face, way: Direction) -> List<Face> {
  var passed = List<Face>(), next = Face { ..face, square: face.square.step(way) }
  while floor.has_face(next) {
    passed.push(next)
    next.square = next.square.step(way)
  }

  passed
}

fn plain_jumps_back(floor: Floor, faces: [Face], at: Size) -> Bool {
  face = faces[at]
  for earlier in [at - 1, at - 2].filter(turn => turn >= 0) {
    if rest_of_row(floor, face, face.direction.left()).has(faces[earlier]) { return true }
    if rest_of_row(floor, face, face.direction.right()).has(faces[earlier]) { return false }
  }

  false
}

fn plain_breaks(plan: Plan, layout: Layout) -> List<Break> {
  faces = layout.bays.filter(bay => bay.filled() > 0).map(bay => bay.face)
  var expected = List<Break>()
  for at in 1..faces.size {
    (from, to) = (faces[at - 1], faces[at])
    kind: BreakKind = match plain_distance(plan.floor, from.front(), to.front()) {
      none => :cut_off
      some(metres) if metres > plan.settings.longest_walk => :leap(metres)
      _ if plain_jumps_back(plan.floor, faces, at) => :backwards
      _ => continue
    }

    expected.push(Break { from, to, kind })
  }

  expected
}

test "every long walk and every step backwards is a break, and nothing else is" (
  scatter: Scatter,
  seed: u64,
) {
  var scattered = scatter.plan()
  scattered.subjects.push(Subject { name: "The rest", length: 5000 })
  scattered.settings.longest_walk = 2
  for plan in [scattered, plan_with_rows(seed), plan_with_starts_and_pins(seed)] {
    layout = Layout.of(plan)
    expect layout.breaks == plain_breaks(plan, layout)
  }
}

// A generated path seldom skips about within one row.
test "in whatever order an aisle's faces fill, the breaks are just its jumps back" (seed: u64) {
  var rng = random.new(seed)
  var floor = sketch(
    each(["vvvv.v", "......", "......", "^^^^^^"], [">..<", ">..<", "...<", ">..<", ">..<", ">..<"])
  )
  var faces = floor.faces()
  rng.shuffle(edit faces)
  for face in faces { expect floor.extend_path(face.front()) }
  var plan = plan_of(floor, [("Art", 100_000)])
  plan.settings.longest_walk = 10
  layout = Layout.of(plan)
  expect layout.breaks == plain_breaks(plan, layout)
}

// Otherwise the generated tests could pass without having met one.
test "generated plans often have each kind of break" {
  found = List.filled_by(100, seed => kinds(plan_with_rows(u64(seed))))
  expect found.count(of_floor => of_floor.any(kind => kind is :leap(_))) >= 10
  expect found.count(of_floor => of_floor.has(:backwards)) >= 10
  expect found.count(of_floor => of_floor.has(:cut_off)) >= 5
}

// Four cases in a row, in a room of 8 by 3 m. `opposite` is the far side of their aisle.
fn row_of_four(strokes: [(Int, Str)], length: Length, opposite: Str = "........") -> Plan {
  var floor = sketch(["vvvv....", "........", opposite])
  for (x, moves) in strokes { walk(edit floor, x, 1, moves) }
  plan_of(floor, [("Fiction", length)])
}

// Returns each break with the square of the case that it leads to.
fn places(plan: Plan) -> List<(BreakKind, Text)> {
  Layout.of(plan).breaks.map(found => (found.kind, found.to.square.label()))
}

test "a row that fills in the order 2, 3, 4, 1 runs backwards at its first case" {
  var librarian = Librarian.new(row_of_four([(1, "ee"), (0, "")], 1700))
  expect places(librarian.app.plan) == [(:backwards, "1,1")]
  expect librarian.tiles(0, 1).join("").contains("?")
  librarian.press("n")
  expect librarian.screen.contains("1 of 1: Row 1 runs from right to left, within Fiction.")
}

test "a jump back is no break if its case is empty, and only a leap if it's long" {
  expect kinds(row_of_four([(1, "ee"), (0, "")], 1200)) == []
  var plan = row_of_four([(1, "ee"), (0, "")], 1700)
  plan.settings.longest_walk = 2
  expect kinds(plan) == [:leap(3)]
}

test "a row runs backwards only where it jumps back" {
  expect places(row_of_four([(2, "e"), (0, "e")], 1700)) == [(:backwards, "1,1")]
  expect kinds(row_of_four([(3, "www")], 1700)) == [:backwards, :backwards, :backwards]
}

test "a jump back is a break after one face of another row, but not after two" {
  expect places(row_of_four([(1, "eewww")], 2100, "...^....")) == [(:backwards, "1,1")]
  expect kinds(row_of_four([(1, "eewww")], 2500, "..^^....")) == []
}

test "cases with a gap between them may be passed from right to left" {
  expect kinds(walked(["v.v", "..."], 2, 1, "ww")) == []
}

test "n says when there's no way to walk, and which subject begins there" {
  var plan = walked([".", "=", "."], 0, 2, "", length: 432)
  walk(edit plan.floor, 0, 0, "")
  plan.subjects.push(Subject { name: "Law", length: 1 })
  var librarian = Librarian.new(plan)
  librarian.press("n")
  expect librarian.screen.contains("1 of 1: No way to walk from row 1 to row 2, where Law begins.")
}

test "the map marks both ends of every leap and each step backwards, and nothing else" (seed: u64) {
  librarian = Librarian.new(plan_with_rows(seed))
  var marks = Map<Face, Text>()
  for found in librarian.app.layout.breaks {
    if found.kind is :backwards {
      _ = marks.get_or_insert(found.to, "?")
    } else {
      marks[found.from] = "!"
      marks[found.to] = "!"
    }
  }

  room = librarian.app.plan.floor.room
  for y in 0..room.depth {
    for x in 0..room.width {
      tile = librarian.tiles(x, y).join("")
      for sought in ["!", "?"] {
        expect tile.count(sought)
          == marks.count((face, mark) => mark == sought and face.front() == Square { x, y })
      }
    }
  }
}

test "n visits every break in turn, and starts again" (seed: u64) {
  var librarian = Librarian.new(plan_with_rows(seed))
  all = copy librarian.app.layout.breaks
  for at, found in all + all.first_items(1) {
    librarian.press("n")
    expect librarian.app.cursor == found.from.front()
    expect librarian.screen.contains("{at % all.size + 1} of {all.size}: ")
  }
}

test "a row that runs backwards is marked, and doesn't hide a face that's missed" {
  var librarian = Librarian.new(walked(["vv.v", "...."], 1, 1, "w"))
  expect librarian.tiles(0, 1)[0] == " ?  "
  expect librarian.line_with("The path misses 1 face").contains("Browsers lose the thread")
  librarian.press("n")
  expect librarian.screen.contains("Row 1 runs from right to left, within Art.")
}
