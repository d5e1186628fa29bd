// What the librarian is told of a pin whose face is too high for its books, alone or among others.
import ./collection { Subject }
import ./fixtures { south, two_rows }
import ./floor { Case, Shelving }
import ./generators { plan_for_children }
import ./layout { Layout }
import ./librarian { Librarian, down }
import ./plan { Plan }
import ./questions { is_pinned_in_vain, list_of, signs_of }
import ./settings { Height }

// Kids is pinned to a case whose two shelves reach 110 and 210 cm.
fn kids_pinned(height: Height) -> Plan {
  var plan = two_rows([100])
  shelving = Shelving { shelves: 2, spacing: 100 }
  plan.put_case(south(2).square, Case { facing: :south, is_double_sided: false, shelving })
  plan.subjects.push(Subject { name: "Kids", length: 100, is_childrens: true, pin: south(2) })
  plan.settings.childrens_height = height
  plan
}

fn both_end_with(plan: Plan, ending: Str) -> Bool {
  list_of(plan).ends_with(ending) and signs_of(plan).ends_with(ending)
}

test "a pin on a face with no shelf low enough is marked and warned of, and no book moves" {
  plan = kids_pinned(each(100, 109))
  var librarian = Librarian.new(plan)
  expect librarian.tiles(1, 0)[1] == "___▲" and librarian.screen.contains("1 pin too high (▲)")
  librarian.press("2" + down)
  expect librarian.screen.contains("1 pin too high (▲)")
    and not librarian.screen.contains("ignored")
  expect librarian.line_with("Kids").contains("▲ at 2,1 south")
  expect librarian.screen.contains(
    "3.32 m is unused before this pin. Its face has no shelf low enough."
  )

  expect list_of(plan)
    .contains("Shelf 4: Kids (72 cm)\n  Shelf 5: Kids (28 cm)\n  Shelf 6: empty\n\nRow 2, case 1")
  expect both_end_with(plan, "\nShelved: 2 m\nOverflow: 0 m\nPin too high: Kids, at 2,1 south\n")
}

test "a shelf that's exactly at the children's height is low enough" {
  plan = kids_pinned(110)
  var librarian = Librarian.new(plan)
  expect librarian.tiles(1, 0)[1].ends_with("◆") and not librarian.screen.contains("▲")
  librarian.press("2" + down)
  expect librarian.line_with("unused").trim() == "3.32 m is unused before this pin."
  expect not librarian.screen.contains("▲")
  expect list_of(plan).contains("at 2,1 south\n  Shelf 1: empty\n  Shelf 2: Kids (72 cm)\n")
  expect both_end_with(plan, "\nOverflow: 0 m\n")
}

test "an ignored pin on the same face wins on the map, and both are warned of" {
  var plan = kids_pinned(100)
  plan.subjects.push(Subject { name: "C", length: 100, is_childrens: true, pin: south(2) })
  var librarian = Librarian.new(plan)
  expect librarian.tiles(1, 0)[1] == "___×"
  for page in ["1", "2"] {
    librarian.press(page)
    expect librarian.screen.contains("1 pin too high (▲)")
    expect librarian.screen.contains("1 pin ignored (×)")
  }

  expect both_end_with(
    plan,
    "\nPin too high: Kids, at 2,1 south\nPin ignored: C, at 2,1 south, is out of order\n",
  )
}

test "every kind of pin in one plan has its own mark, hint and printed line" {
  var plan = kids_pinned(100)
  plan.floor.shorten_path(6)
  plan.subjects[0].pin = south(1)
  plan.subjects[1].length = 0
  plan.subjects.append([
    Subject { name: "C", length: 100, is_childrens: true, start: :new_case, pin: south(2) },
    Subject { name: "D", length: 100, is_childrens: true, pin: south(7) },
  ])

  var librarian = Librarian.new(plan)
  expect librarian.tiles(0, 0, 7)[1] == "1__◆___×cd__    2_______░░░×"
  for page in ["1", "2"] {
    librarian.press(page)
    lines = librarian.screen.lines()
    ignored = lines.find_where(line => line.contains("2 pins ignored (×)")) else panic("no warning")
    expect lines[ignored + 1].contains("1 pin too high (▲)")
  }

  expect librarian.line_with("unused").trim() == "0 m is unused before this pin."
  librarian.press(down.repeat(3))
  expect librarian.line_with("This pin").trim()
    == "This pin is off the path, so the subject uses its start: straight on."

  expect list_of(plan).contains(
    "  Shelf 4: C (72 cm)\n  Shelf 5: C (28 cm), D (44 cm)\n  Shelf 6: D (56 cm)\n\nRow 2, case 1"
  )
  ending = """

    Shelved: 3 m
    Overflow: 0 m
    Pin too high: Kids, at 2,1 south
    Pin ignored: C, at 2,1 south, is out of order
    Pin ignored: D, at 7,1 south, is off the path

    """
  expect both_end_with(plan, ending)
}

test "the librarian is told of just those working pins whose faces couldn't hold their books" (
  seed: u64,
) {
  plan = plan_for_children(seed)
  layout = Layout.of(plan)
  var librarian = Librarian.new(plan), lines = ""
  floor_page = copy librarian.screen
  librarian.press("2")
  for at, subject in plan.subjects {
    is_in_vain = is_pinned_in_vain(plan, at)
    expect librarian.line_with(subject.name).contains("▲") == is_in_vain
    expect librarian.screen.contains("Its face has no shelf low enough.") == is_in_vain
    librarian.press(down)
    face = subject.pin else continue
    if is_in_vain {
      lines.add("Pin too high: {subject.name}, at {face.label()}\n")
    }

    if layout.pins[at].why_ignored() is some(problem) {
      lines.add("Pin ignored: {subject.name}, at {face.label()}, is {problem}\n")
    }
  }

  expect both_end_with(plan, " m\n{lines}")
  count = lines.count("too high")
  warning = if count == 1 { "1 pin too high (▲)" } else { "{count} pins too high (▲)" }
  for page in [floor_page, librarian.screen] {
    expect if count == 0 { not page.contains("▲") } else { page.contains(warning) }
  }
}

// Otherwise the generated tests could pass without having met one.
test "plans for children often have such a pin, with books and without" {
  var lengths = List<Int>()
  for seed in 0..200 {
    plan = plan_for_children(u64(seed))
    for at, subject in plan.subjects {
      if is_pinned_in_vain(plan, at) { lengths.push(subject.length) }
    }
  }

  expect lengths.size >= 10 and lengths.has(0)
}
