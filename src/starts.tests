// Where subjects begin on the real cases, by the words of the rules.
import ./collection { Start }
import ./fixtures { two_rows }
import ./floor { Face }
import ./generators { Scatter, plan_with_rows, plan_with_starts_and_pins }
import ./layout { Layout }
import ./plan { Plan }
import ./questions { beginning, overflows }
import ./sketch { plan_of, sketch, walk }

test "each start goes on to its own kind of empty place" {
  var plan = two_rows([100, 100])
  found = Start.all.map(start => {
    plan.subjects[1].start = start
    beginning(plan, 1)
  })

  expect found == ["shelf 2 at 1,1", "shelf 3 at 1,1", "shelf 1 at 2,1", "shelf 1 at 5,1"]
}

test "children's books pass over the high shelves of a new case" {
  var plan = two_rows([100, 100])
  plan.subjects[1].start = :new_case
  plan.subjects[1].is_childrens = true
  expect beginning(plan, 1) == "shelf 3 at 2,1"
}

test "a start skips nothing after a case that's just full, or before the first book" {
  var plan = two_rows([432, 100])
  plan.subjects[0].start = each(Start.all)
  plan.subjects[1].start = each(Start.new_shelf, Start.new_case)
  expect beginning(plan, 0) == "shelf 1 at 1,1" and beginning(plan, 1) == "shelf 1 at 2,1"
}

test "a subject with no place to start overflows, and so do those after it" {
  var plan = two_rows([1400, 100, 100])
  plan.subjects[1].start = :new_row
  expect overflows(plan) == [0, 100, 100]
}

test "skipped shelves stay empty, even for a subject that has no books" {
  var plan = two_rows([100, 0, 100])
  plan.subjects[1].start = :new_row
  plan.subjects[2].start = each(Start.straight_on, Start.new_row)
  expect beginning(plan, 2) == "shelf 1 at 5,1"
}

test "a row that the path comes back to isn't new" {
  var floor = sketch(["vvv.v", ".....", ".^..."])
  walk(edit floor, 0, 1, "eeee")
  var plan = plan_of(floor, [("A", 1), ("B", 1), ("C", 1)])
  for edit subject in plan.subjects { subject.start = :new_row }
  expect beginning(plan, 1) == "shelf 1 at 2,3" and beginning(plan, 2) == "shelf 1 at 5,1"
}

// ## A slow model

// One centimetre that may hold books, and the subject that's been put there.
data Slot { face: Face, level: Int, offset: Int, is_high: Bool, subject: Int? = none }

fn empty_slots(plan: Plan, faces: [Face]) -> List<Slot> {
  var slots = List<Slot>()
  for face in faces {
    shelving = plan.floor.case_of(face).shelving
    for level in 0..shelving.shelves {
      is_high = 10 + (shelving.shelves - level) * shelving.spacing > plan.settings.childrens_height
      for offset in 0..shelving.width {
        if (offset + 1) * 100 <= shelving.width * (100 - plan.settings.growth_percent) {
          slots.push(Slot { face, level, offset, is_high })
        }
      }
    }
  }

  slots
}

fn left_end(face: Face, plan: Plan) -> Face {
  if plan.floor.has_face(face.on_left()) { left_end(face.on_left(), plan) } else { face }
}

fn is_place_for(start: Start, slot: Slot, slots: [Slot], plan: Plan) -> Bool {
  if start is :straight_on { return true }
  if slot.offset > 0 or (slot.level > 0 and start is not :new_shelf) { return false }
  not slots.any(
    other => other.subject is not none and match start {
      :new_row => left_end(other.face, plan) == left_end(slot.face, plan)
      :new_case => other.face == slot.face
      else => other.face == slot.face and other.level == slot.level
    }
  )
}

// For each subject, the first slot of its pin's face, if that pin works.
fn pinned_slots(plan: Plan, slots: [Slot]) -> List<Int?> {
  var pinned = List<Int?>()
  for subject in plan.subjects {
    first = slots.find_where(slot => slot.face == subject.pin)
    works = first is some(index) and pinned.all(earlier => (earlier else -1) < index)
    pinned.push(if works { first } else { none })
  }

  pinned
}

// Hands out the slots one at a time.
fn plain_slots(plan: Plan, faces: [Face]) -> List<Slot> {
  var slots = empty_slots(plan, faces), next = 0
  pinned = pinned_slots(plan, slots)
  for at, subject in plan.subjects {
    end = pinned[at + 1..].filter_map(pin => pin).first() else slots.size
    if pinned[at] is some(pin) {
      next = pin
    } else {
      while next < end and not is_place_for(subject.start, slots[next], slots, plan) { next += 1 }
    }

    var left = Int(subject.length)
    first = next
    for index in first..end {
      if left > 0 and not (subject.is_childrens and slots[index].is_high) {
        slots[index].subject = at
        left -= 1
        next = index + 1
      }
    }
  }

  slots
}

test "the layout matches shelving one centimetre at a time, with starts and pins or without" (
  scatter: Scatter,
  seed: u64,
) {
  for plan in [plan_with_starts_and_pins(seed), plan_with_rows(seed), scatter.plan()] {
    layout = Layout.of(plan)
    var actual = List<(Face, Int, Int, Int)>(), expected = List<(Face, Int, Int, Int)>()
    for bay in layout.bays {
      for stretch in bay.stretches {
        for offset in stretch.start..stretch.end {
          actual.push((bay.face, stretch.level, offset, stretch.subject))
        }
      }
    }

    slots = plain_slots(plan, layout.bays.map(bay => bay.face))
    for slot in slots {
      if slot.subject is some(at) { expected.push((slot.face, slot.level, slot.offset, at)) }
    }

    expect actual == expected
    for at, subject in plan.subjects {
      expect layout.placements[at].overflow
        == subject.length - slots.count(slot => slot.subject == at)
    }
  }
}

test "what's unused before a pin is the empty shelf back to the pin before it" (seed: u64) {
  plan = plan_with_starts_and_pins(seed)
  layout = Layout.of(plan)
  slots = plain_slots(plan, layout.bays.map(bay => bay.face))
  var previous = 0
  for at, pin in pinned_slots(plan, slots) {
    expect layout.unused_before_pin(at)
      == pin.map(first => slots[previous..first].count(slot => slot.subject is none))
    previous = pin else previous
  }
}
