import ./sketch { Scatter, sketch, walk }

// Names each face by its square, counted from 0, and the first letter of its direction.
fn order(rows: [Str], x: Int, y: Int, moves: Str) -> Text {
  var floor = sketch(rows)
  walk(edit floor, x, y, moves)
  faces_in_order(floor)
    .map(face => "{face.square.x}{face.square.y}{face.direction.name.first_bytes(1)}")
    .join(" ")
}

test "down an aisle and back gives one side and then the other" {
  expect order(["vvv", "...", "^^^"], 0, 1, "eeww") == "00s 10s 20s 22n 12n 02n"
}

test "a case at a dead end comes between the two sides" {
  expect order(["vv.", "..<", "^^."], 0, 1, "ew") == "00s 10s 21w 12n 02n"
}

test "the path goes round the end of a double-sided row" {
  expect order(["...", "==.", "..."], 0, 2, "eennww") == "01s 11s 11n 01n"
}

test "faces that are only passed on the right take their turn as they're passed" {
  expect order(["vvv", "..."], 2, 1, "ww") == "20s 10s 00s"
  expect order(["vv", "..", "^^"], 0, 1, "e") == "00s 02n 10s 12n"
}

test "the back and the ends of a case hold nothing" {
  expect order(["...", ".v.", "..."], 0, 1, "nees") == ""
}

test "every face that the path passes is listed once, and no other is" (scatter: Scatter) {
  floor = scatter.floor()
  faces = faces_in_order(floor)
  var passed = 0
  for square, case in floor.cases {
    for direction in Direction.all {
      if case.has_face(direction) and floor.path.has(square.step(direction)) {
        expect faces.has(Face { square, direction })
        passed += 1
      }
    }
  }

  expect faces.size == passed
}
