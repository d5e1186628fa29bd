import ./example
import ./librarian { Librarian, after, down, right, up }

test "a stroke of the path is undone in one go, and redone" {
  expect after("pll\rpjj\x7f\ru").app.plan == after("pll").app.plan
  expect after("pll\rpjj\ruuUU").app.plan == after("plljj").app.plan
}

test "a new change leaves nothing to redo, and a key that changes nothing isn't one" {
  expect after("sudU").screen.contains("nothing to redo")
  expect after("sslxuu").screen.contains("nothing to undo")
}

const other_keys: List<Text> = [
  "h", "j", "k", "l", "s", "d", "r", "m", "e", "x", "p", "c", "n", "u", "U", "o", "a", "[", "]",
  "1", "2", "3", "\r", "\t", " ", "\x7f", "\x1b", "\x15", "aNew\r7\r", "pllj\r",
  "o\t\t\t\x152\t\x152\r", "2p\r", "2p\t\r1",
]

const arrows: List<Text> = [up, down, right]
const keys = other_keys + arrows

type Columns = Int where 0 <= it <= 100
type Lines = Int where 0 <= it <= 30

test "whatever is typed, on a screen of any size, the layout is fresh and all can be undone" (
  choices: List<u8>,
  is_example: Bool,
  size: (Columns, Lines),
) {
  set_time_limit(120s)
  start = if is_example { example.plan() } else { Plan.new() }
  var librarian = Librarian.new(start, size: (size.0, size.1))
  for choice in choices {
    librarian.press(keys[choice % keys.size])
    expect librarian.app.layout == Layout.of(librarian.app.plan)
    expect librarian.app.plan.floor.room.has(librarian.app.cursor)
  }

  librarian.press("\x1b")
  librarian.press("u".repeat(librarian.app.undo_plans.size))
  expect librarian.app.plan == start
}
