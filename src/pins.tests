import ./fixtures { south, two_rows }
import ./generators { plan_with_starts_and_pins }
import ./layout { Layout }
import ./questions { beginning, overflows }

test "earlier subjects stop short of a pin, even if later shelves are free" {
  var plan = two_rows([1000, 200, 300])
  plan.subjects[2].pin = south(3)
  expect Layout.of(plan).shelved() == 1164 and overflows(plan) == [136, 200, 0]
  plan.subjects[2].pin = south(1)
  expect Layout.of(plan).shelved() == 300 and overflows(plan) == [1000, 200, 0]
}

test "shelves before a pin may be left unused, and a long gap is a leap" {
  var plan = two_rows([1000, 200, 300])
  plan.subjects[2].pin = south(7)
  layout = Layout.of(plan)
  expect layout.overflow() == 0 and layout.unused_before_pin(2) == 960 and layout.breaks == []
  plan.subjects[0].length = 500
  expect Layout.of(plan).breaks.map(found => (found.kind, found.from, found.to))
    == [(:leap(5), south(2), south(7))]
}

test "a subject with no place to start overflows only up to the next pin" {
  var plan = two_rows([1400, 100, 100])
  plan.subjects[1].start = :new_row
  plan.subjects[2].pin = south(7)
  expect overflows(plan) == [0, 100, 0] and Layout.of(plan).unused_before_pin(2) == 760
}

test "a start doesn't take the face of a later pin" {
  var plan = two_rows([100, 100, 100])
  plan.subjects[1].start = :new_row
  plan.subjects[2].pin = south(5)
  expect overflows(plan) == [0, 100, 0] and beginning(plan, 2) == "shelf 1 at 5,1"
}

test "a working pin outranks its subject's start" {
  var plan = two_rows([100, 100])
  plan.subjects[1].start = :new_row
  plan.subjects[1].pin = south(2)
  expect beginning(plan, 1) == "shelf 1 at 2,1"
}

test "a pin on or before an earlier working pin's face is ignored, and the start is used" {
  var plan = two_rows([100, 100, 100])
  plan.subjects[1].pin = south(5)
  plan.subjects[2].start = :new_case
  plan.subjects[2].pin = south(each(2, 5))
  expect Layout.of(plan).pins == [:unpinned, :works(3, is_too_high: false), :out_of_order]
  expect beginning(plan, 2) == "shelf 1 at 6,1" and Layout.of(plan).unused_before_pin(2) is none
}

test "an ignored pin doesn't put a later one out of order" {
  var plan = two_rows([100, 100, 100])
  for at, column in [5, 1, 2] { plan.subjects[at].pin = south(column) }
  expect Layout.of(plan).pins == [:works(3, is_too_high: false), :out_of_order, :out_of_order]
  plan.floor.shorten_path(3)
  expect Layout.of(plan).pins
    == [:off_path, :works(0, is_too_high: false), :works(1, is_too_high: false)]
}

// Otherwise the generated tests could pass without having met one.
test "generated plans often have each kind of pin, and several that work" {
  layouts = List.filled_by(100, seed => Layout.of(plan_with_starts_and_pins(u64(seed))))
  expect layouts.count(layout => layout.pins.has(:off_path)) >= 10
  expect layouts.count(layout => layout.pins.has(:out_of_order)) >= 10
  expect layouts.count(layout => layout.pins.count(pin => pin is :works(_, _)) >= 2) >= 10
}
