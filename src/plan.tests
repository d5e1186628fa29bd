import ./fixtures { south, two_rows }
import ./generators { plan_with_starts_and_pins }
import ./grid { Direction }
import ./librarian { Librarian, answers }
import ./questions { beginning }

fn pins_of(librarian: Librarian) -> List<Text> {
  librarian.app.plan.subjects.map(subject => subject.pin?.label() else "none")
}

test "a pin moves and turns with its case, goes with it, and comes back with it" {
  var plan = two_rows([100, 100])
  plan.subjects[1].pin = south(6)
  var librarian = Librarian.new(plan)
  librarian.press("lllllmhh\r")
  expect pins_of(librarian) == ["none", "4,1 south"]
  expect beginning(librarian.app.plan, 1) == "shelf 1 at 4,1"

  librarian.press("r")
  expect pins_of(librarian) == ["none", "4,1 west"] and librarian.app.layout.pins[1] is :off_path

  turned = copy librarian.app.plan
  librarian.press("x")
  expect pins_of(librarian) == ["none", "none"]
  expect librarian.screen.contains("Pin cleared: B, at 4,1 west")
  librarian.press("u")
  expect librarian.app.plan == turned
}

// A is pinned to the south side of a double-sided case at 1,1, and both B and C to its north side.
fn pinned_on_both_sides() -> Librarian {
  var plan = two_rows([100, 100, 100])
  plan.put_case(south(1).square, Case { facing: :south, is_double_sided: true })
  for at, direction in [Direction.south, :north, :north] {
    plan.subjects[at].pin = Face { ..south(1), direction }
  }

  Librarian.new(plan)
}

test "taking a side away clears just the pins on it, and names each" {
  var librarian = pinned_on_both_sides()
  librarian.press("s")
  expect pins_of(librarian) == ["1,1 south", "none", "none"]
  expect librarian.screen.lines().filter(line => line.contains("Pin cleared"))
    == ["Pin cleared: B, at 1,1 north", "Pin cleared: C, at 1,1 north"]
}

test "pins stay when shelves are changed, a case is put back or a subject is edited" {
  var librarian = pinned_on_both_sides()
  librarian.press(each("e" + answers(["3"]), "d", "m\r", "ml\r\x1b", "rrrr", "lx", "2es\r"))
  expect pins_of(librarian) == ["1,1 south", "1,1 north", "1,1 north"]
  expect not librarian.screen.contains("Pin cleared")
}

// Each case has its own width, by which it can be followed.
fn pinned_sides(plan: Plan) -> List<(Int, Bool)?> {
  plan.subjects.map(subject => subject.pin.map(face => {
    case = plan.floor.case_of(face)
    (Int(case.shelving.width), face.direction == case.facing)
  }))
}

test "whatever is done to the cases, a pin is on the side that it was put on, while that lasts" (
  seed: u64,
  steps: List<(u8, u8)>,
) {
  var plan = plan_with_starts_and_pins(seed)
  for at, square in plan.floor.cases.keys() {
    var case = copy plan.floor.cases[square]
    case.shelving.width = 10 + at
    plan.put_case(square, case)
  }

  for (choice, action) in steps {
    squares = plan.floor.cases.keys()
    if squares.is_empty() { break }
    square = squares[choice % squares.size]
    case = copy plan.floor.cases[square]
    next = square.step(Direction.all[action / 4 % 4])
    var expected = pinned_sides(plan)
    match action % 4 {
      0 => plan.turn_case(square)
      1 => if plan.floor.is_open(next) { plan.move_case(square, next) }
      2 => plan.put_case(square, Case { ..case, is_double_sided: not case.is_double_sided })
      else => plan.remove_case(square)
    }

    for edit side in expected {
      (width, is_front) = side else continue
      if width == case.shelving.width and (action % 4 == 3 or (action % 4 == 2 and not is_front)) {
        side = none
      }
    }

    expect pinned_sides(plan) == expected
  }
}
