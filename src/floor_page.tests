import ./librarian { Librarian, after }

test "single and double-sided cases are placed at the cursor" {
  expect after("sld").tiles(0, 0, 2) == ["████░░░░", "░░░░░░░░"]
}

test "a case turns clockwise, and the next one faces the same way" {
  expect after("srls").tiles(0, 0, 2) == ["░░██░░██", "░░██░░██"]
}

test "a case is removed" { expect after("sx").app.floor.cases.is_empty() }

test "the arrows move the cursor, which stops at the walls" {
  expect after("\x1b[A\x1b[D\x1b[C\x1b[B\x1b[B").screen.contains("at 2,3")
  expect after("l".repeat(20) + "j".repeat(20)).screen.contains("at 13,9")
}

test "a room that doesn't fit scrolls to the cursor" {
  var librarian = Librarian.new(size: (50, 12))
  librarian.press("l".repeat(12) + "j".repeat(8) + "s")
  expect librarian.screen.contains("████")
}
