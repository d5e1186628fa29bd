import ./librarian { Librarian, after, down, left, right, up }

test "single and double-sided cases are placed at the cursor" {
  expect after("sld").tiles(0, 0, 2) == ["████░░░░", "░░░░░░░░"]
}

test "a case turns clockwise, and the next one faces the same way" {
  expect after("srls").tiles(0, 0, 2) == ["░░██░░██", "░░██░░██"]
}

test "a case is removed" { expect after("sx").app.plan.floor.cases.is_empty() }

test "the arrows move the cursor, which stops at the walls" {
  expect after("{up}{left}{right}{down}{down}").screen.contains("at 2,3")
  expect after("l".repeat(20) + "j".repeat(20)).screen.contains("at 13,9")
}

test "a room that doesn't fit scrolls to the cursor" {
  var librarian = Librarian.new(size: (50, 12))
  librarian.press("l".repeat(12) + "j".repeat(8) + "s")
  expect librarian.screen.contains("████")
}

fn path_of(librarian: Librarian) -> Text {
  librarian.app.plan.floor.path.map(square => square.label()).join(" ")
}

test "a walk there and back is drawn in two lanes" {
  expect after("pllhh\r").tiles(0, 0, 3) == [" ●→   →     ", "  ○  ←   ←  "]
}

test "the path can't start on a case, or go through one" {
  expect after("sp").screen.contains("Start it on open floor")
  expect not after("spl").screen.contains("Start it on open floor")
  expect path_of(after("llshhpllkj")) == "1,1 2,1 2,2"
}

test "Backspace takes the path back a step, until there's none" {
  expect path_of(after("pll\x7fj")) == "1,1 2,1 2,2"
  expect path_of(after("p\x7fl")) == ""
}

test "the path carries on from its end, or skips to the cursor" {
  expect path_of(after("pl\rpl\rjjpl")) == "1,1 2,1 3,1 3,3 4,3"
}

test "the path is cut at the cursor" { expect path_of(after("plll\rhc")) == "1,1 2,1" }

test "a case that's put on the path leaves a gap in it" {
  expect path_of(after("pll\rhs")) == "1,1 3,1"
}

test "a case is carried across the path without harming it" {
  librarian = after("srjpl\rhkmjj\r")
  expect librarian.app.plan.floor.cases.keys().map(square => square.label()) == ["1,3"]
  expect librarian.tiles(0, 2) == ["░░██", "░░██"] and path_of(librarian) == "1,2 2,2"
}

test "a case isn't put down on another, and Esc leaves it where it was" {
  expect after("sldmh\r").screen.contains("Another case is there.")
  expect after("sldmh\rj\x1b").app.plan == after("sld").app.plan
}
