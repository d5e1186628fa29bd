import ./fixtures { south, two_rows }
import ./generators { plan_for_children, plan_with_starts_and_pins }
import ./librarian { Librarian }
import ./questions { is_pinned_in_vain }
import ./sketch { plan_of, sketch, walk }

// One case, with a subject in each quarter of its face. The row's number hides the first.
fn quartered(row: Str, x: Int, y: Int) -> List<Text> {
  var floor = sketch(["...", row, "..."])
  walk(edit floor, x, y, "")
  Librarian.new(plan_of(floor, [("A", 108), ("B", 108), ("C", 108), ("D", 108)])).tiles(1, 1)
}

test "a face runs from the left of a reader who stands in front of it" {
  expect quartered(".v.", 1, 2) == ["████", "1bcd"]
  expect quartered(".^.", 1, 0) == ["dcb1", "████"]
  expect quartered(".>.", 2, 1) == ["██cd", "██1b"]
  expect quartered(".<.", 0, 1) == ["1b██", "cd██"]
}

test "a case fills from its left even if the path comes from its right" {
  var floor = sketch(["vvv", "..."])
  walk(edit floor, 2, 1, "w")
  expect Librarian.new(plan_of(floor, [("A", 216), ("B", 217)])).tiles(0, 0, 3)[1] == "1░░░b___aabb"
}

test "the legend says where each subject landed, and the status line what the path missed" {
  var floor = sketch(["v.v.v", "....."])
  walk(edit floor, 0, 1, "ee")
  librarian = Librarian.new(plan_of(floor, [("Art", 500), ("Law", 500)]))
  expect librarian.line_with("Art").ends_with(" 1-2 │")
  expect librarian.line_with("Law").ends_with(" 2 over │")
  expect librarian.screen.contains("The path misses 1 face (░).")
}

test "no mark or lane hides another in the same square" {
  cells = Direction.all.flat_map(direction => [mark_cell(direction), lane(direction).0])
  expect Set.of(cells).size == 8
}

test "a pinned face is marked at its right end, in one way if the pin works and another if not" {
  var plan = two_rows([432, 432, 0])
  plan.subjects[1].pin = south(5)
  plan.subjects[2].pin = south(2)
  expect Librarian.new(plan).tiles(0, 0, 7)[1] == "1aaa___×____    2bb◆________"
}

test "the map marks every pinned face, and nothing else" (seed: u64) {
  librarian = Librarian.new(each(plan_with_starts_and_pins(seed), plan_for_children(seed)))
  plan = librarian.app.plan
  for square, _ in plan.floor.cases {
    tile = librarian.tiles(square.x, square.y).join("")
    var pinned = Set<Face>(), ignored = Set<Face>(), in_vain = Set<Face>()
    for at, subject in plan.subjects {
      if subject.pin is some(face) and face.square == square {
        pinned.add(face)
        if librarian.app.layout.pins[at] is not :works(_, _) { ignored.add(face) }
        if is_pinned_in_vain(plan, at) { in_vain.add(face) }
      }
    }

    too_high = in_vain.difference(ignored)
    expect tile.count("×") == ignored.size and tile.count("▲") == too_high.size
    expect tile.count("◆") == pinned.size - ignored.size - too_high.size
  }
}

test "a pin's mark never hides a row's number" {
  (side, digits) = (each(Direction.all), each(1, 2))
  first = number_start(side, digits)
  expect not first <= half(side)[3] < first + digits
}
