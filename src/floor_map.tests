import ./librarian { Librarian }
import ./sketch { plan_of, sketch, walk }

// One case, with a subject in each quarter of its face.
fn quartered(row: Str, x: Int, y: Int) -> List<Text> {
  var floor = sketch(["...", row, "..."])
  walk(edit floor, x, y, "")
  Librarian.new(plan_of(floor, [("A", 108), ("B", 108), ("C", 108), ("D", 108)])).tiles(1, 1)
}

test "a face runs from the left of a reader who stands in front of it" {
  expect quartered(".v.", 1, 2) == ["████", "abcd"]
  expect quartered(".^.", 1, 0) == ["dcba", "████"]
  expect quartered(".>.", 2, 1) == ["██cd", "██ab"]
  expect quartered(".<.", 0, 1) == ["ab██", "cd██"]
}

test "a case fills from its left even if the path comes from its right" {
  var floor = sketch(["vvv", "..."])
  walk(edit floor, 2, 1, "w")
  expect Librarian.new(plan_of(floor, [("A", 216), ("B", 217)])).tiles(0, 0, 3)[1] == "░░░░b___aabb"
}
