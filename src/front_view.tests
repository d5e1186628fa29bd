import ./librarian { Librarian }
import ./sketch { plan_of, sketch, walk }

test "a face is shown from its front, with its room to grow on the right" {
  var floor = sketch([".", "^"])
  walk(edit floor, 0, 0, "")
  librarian = Librarian.new(plan_of(floor, [("A", 102), ("B", 15)]))
  expect librarian.screen.contains("│aaaaaaaaaaaaaaaaaaa_____│")
  expect librarian.screen.contains("│aaaaaaaabbbb____________│")
}

test "both faces of a case are shown, even one that's off the path" {
  var floor = sketch(["=", "."])
  walk(edit floor, 0, 1, "")
  librarian = Librarian.new(plan_of(floor, [("A", 500)]))
  expect librarian.line_with("north").contains("south")
  expect librarian.screen.contains("░ aaa")
}
