import ./generators { Scatter, plan_with_rows }
import ./sketch { sketch, walk }

// Names each face by its square, counted from 0, and the first letter of its direction.
fn order(rows: [Str], x: Int, y: Int, moves: Str) -> Text {
  var floor = sketch(rows)
  walk(edit floor, x, y, moves)
  faces_in_order(floor)
    .map(face => "{face.square.x}{face.square.y}{face.direction.name.first_bytes(1)}")
    .join(" ")
}

test "down an aisle and back gives one side and then the other" {
  expect order(["vvv", "...", "^^^"], 0, 1, "eeww") == "00s 10s 20s 22n 12n 02n"
}

test "a case at a dead end comes between the two sides" {
  expect order(["vv.", "..<", "^^."], 0, 1, "ew") == "00s 10s 21w 12n 02n"
}

test "the path goes round the end of a double-sided row" {
  expect order(["...", "==.", "..."], 0, 2, "eennww") == "01s 11s 11n 01n"
}

test "faces that are only passed on the right take their turn as they're passed" {
  expect order(["vvv", "..."], 2, 1, "ww") == "20s 10s 00s"
  expect order(["vv", "..", "^^"], 0, 1, "e") == "00s 02n 10s 12n"
}

test "the back and the ends of a case hold nothing" {
  expect order(["...", ".v.", "..."], 0, 1, "nees") == ""
}

test "every face that the path passes is listed once, and no other is" (scatter: Scatter) {
  floor = scatter.floor()
  faces = faces_in_order(floor)
  var passed = 0
  for square, case in floor.cases {
    for direction in Direction.all {
      if case.has_face(direction) and floor.path.has(square.step(direction)) {
        expect faces.has(Face { square, direction })
        passed += 1
      }
    }
  }

  expect faces.size == passed
}

test "a face that's passed on the right waits for a later pass on the left" {
  expect order([".v.", "...", ".^."], 2, 1, "ww") == "12n 10s"
  expect order([".vv.", "...."], 3, 1, "wwweee") == "10s 20s"
}

test "a second pass on the left changes nothing" {
  expect order(["vvv", "..."], 1, 1, "ewwee") == "10s 20s 00s"
}

test "the outside of a right turn is on the left hand, and that of a left turn isn't" {
  expect order([".v.", ">..", "..."], 1, 2, "news") == "01e 10s"
  expect order([".v.", ">..", "..."], 2, 1, "wsne") == "01e 10s"
}

// The model works in compass bearings, and shares none of the route's ways of turning.
table bearing_of(dx: Int, dy: Int) -> Int? {
  0  | -1 => 0
  1  | 0  => 90
  0  | 1  => 180
  -1 | 0  => 270
  _  | _  => none
}

fn bearing(from: Square?, to: Square?) -> Int? {
  bearing_of((try to).x - (try from).x, (try to).y - (try from).y)
}

// The angle is in degrees, clockwise from behind the walker.
data Pass { step: Int, angle: Int, is_on_left: Bool }

fn passes(face: Face, path: [Square]) -> List<Pass> {
  var found = List<Pass>()
  for step, square in path {
    if square != face.front() { continue }
    (came, goes) = (bearing(path.get(step - 1), square), bearing(square, path.get(step + 1)))
    behind = (came else goes else 90) + 180
    toward = bearing(square, face.square) else panic("a face is next to its front")
    angle = (toward - behind).floor_mod(360)
    way_out = ((goes else came else 90) - behind).floor_mod(360)
    found.push(Pass { step, angle, is_on_left: way_out == 0 or angle < way_out })
  }

  found
}

// Finds each face's turn by itself, and then sorts them.
fn plain_order(floor: Floor) -> List<Face> {
  var turns = List<(Pass, Face)>()
  for face in floor.faces() {
    all = passes(face, floor.path)
    turn = all.first_where(pass => pass.is_on_left) else all.first() else continue
    turns.push((turn, face))
  }

  turns.sorted_by(((pass, _)) => (pass.step, pass.angle)).map(((_, face)) => face)
}

test "each face takes its turn when it's first on the left hand, or else first passed" (
  scatter: Scatter,
  seed: u64,
) {
  for floor in [scatter.floor(), plan_with_rows(seed).floor] {
    expect faces_in_order(floor) == plain_order(floor)
  }
}

test "a row that's walked with the shelves on the left fills from the reader's left" {
  expect order(["vvv", "..."], 0, 1, "ee") == "00s 10s 20s"
  expect order(["...", "^^^"], 2, 0, "ww") == "21n 11n 01n"
  expect order([">.", ">.", ">."], 1, 2, "nn") == "02e 01e 00e"
  expect order([".<", ".<", ".<"], 0, 0, "ss") == "10w 11w 12w"
}
