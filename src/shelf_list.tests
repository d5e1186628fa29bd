import ./collection { Subject }
import ./example
import ./fixtures { south, two_rows }
import ./generators { Scatter, plan_with_rows, plan_with_starts_and_pins }
import ./questions { case_number, list_of, signs_of }
import ./sketch { plan_of, sketch, walk }

fn headings_in(list: Str) -> List<Text> {
  list.lines().filter(line => line.starts_with("Row ")).map(line => Text(line))
}

// Returns what the list says is on each shelf of one face.
fn shelves_under(heading: Str, list: Str) -> List<Text> {
  face = list.split_text("\n\n").first_where(part => part.starts_with("{heading}\n"))
    else panic("no {heading} in {list}")
  face.lines()[1..].map(line => Text(line.cut_text(": ").1 else panic("{line} isn't a shelf")))
}

const first_face = """
  Row 1, case 1, at 1,1 south
    Shelf 1: A (72 cm)
    Shelf 2: A (28 cm), B (44 cm)
    Shelf 3: B (56 cm)
    Shelf 4: empty
    Shelf 5: empty
    Shelf 6: empty


  """

test "every face on the path is listed shelf by shelf, even if it has no books" {
  list = list_of(two_rows([100, 100]))
  expect list.lines().size == 50 and list.starts_with(first_face)
  expect list.ends_with("  Shelf 6: empty\n\nShelved: 2 m\nOverflow: 0 m\n")

  others = headings_in(list)[1..]
  expect others.size == 5 and others[4] == "Row 2, case 3, at 7,1 south"
  for other in others {
    expect shelves_under(other, list) == List.filled(6, Text("empty"))
  }
}

test "shelves that are skipped are empty, and a subject with no books isn't listed" {
  var plan = two_rows([100])
  plan.subjects.append([
    Subject { name: "Z", length: 0 },
    Subject { name: "B", length: 100, is_childrens: true, start: :new_case },
    Subject { name: "C", length: 50, pin: south(6) },
  ])
  list = list_of(plan)
  expect shelves_under("Row 1, case 1, at 1,1 south", list)[1] == "A (28 cm)"
  expect not list.contains("Z")
  expect shelves_under("Row 1, case 2, at 2,1 south", list)
    == ["empty", "empty", "B (72 cm)", "B (28 cm)", "empty", "empty"]
  expect shelves_under("Row 2, case 2, at 6,1 south", list)[0] == "C (50 cm)"
}

test "faces come in the order of their turns, and cases are counted from the left" {
  var plan = two_rows([500])
  plan.floor.shorten_path(0)
  walk(edit plan.floor, 2, 1, "ww")
  list = list_of(plan)
  found = headings_in(list)
  expect found
    == ["Row 1, case 3, at 3,1 south", "Row 1, case 2, at 2,1 south", "Row 1, case 1, at 1,1 south"]
  expect shelves_under(found[0], list) == List.filled(6, Text("A (72 cm)"))
  expect shelves_under(found[1], list)[0] == "A (68 cm)" and not list.contains("Row 2")
}

test "the list ends with the overflow and the pins that are ignored" {
  var plan = two_rows([500, 100])
  plan.floor.shorten_path(1)
  plan.subjects[1].pin = south(6)
  expect list_of(plan) == """
    Row 1, case 1, at 1,1 south
      Shelf 1: A (72 cm)
      Shelf 2: A (72 cm)
      Shelf 3: A (72 cm)
      Shelf 4: A (72 cm)
      Shelf 5: A (72 cm)
      Shelf 6: A (72 cm)

    Shelved: 4.32 m
    Overflow: 1.68 m
      A: 0.68 m
      B: 1 m
    Pin ignored: B, at 6,1 south, is off the path

    """
}

test "the example's list has all of its 240 shelves" {
  list = list_of(example.plan())
  expect headings_in(list).size == 42 and list.count("\n  Shelf ") == 240
  expect list.count(": empty\n") == 6 and list.ends_with("\n  Junior facts: 1.22 m\n")
  expect shelves_under("Row 6, case 4, at 2,9 north", list)[2]
    == "Picture books (8 cm), Junior fiction (64 cm)"
}

test "a long name is whole, and two subjects with one name are listed apart" {
  name = each("x", "図書 ", "é, ").repeat(200)
  var floor = sketch(["v", "."])
  walk(edit floor, 0, 1, "")
  expect list_of(plan_of(floor, [(name, 1), (name, 2)])).lines()[1]
    == "  Shelf 1: {name} (1 cm), {name} (2 cm)"
}

// Walks along the shelf a centimetre at a time, and measures each subject that it passes.
fn plain_shelf(bay: Bay, level: Size, plan: Plan) -> Text {
  var lengths = Map<Size, Int>()
  for at in 0..bay.shelving.width {
    for stretch in bay.stretches {
      if stretch.level == level and stretch.start <= at < stretch.end {
        lengths.increment(stretch.subject)
      }
    }
  }

  words = lengths.map((subject, length) => "{plan.subjects[subject].name} ({length} cm)")
  if words.is_empty() { "empty" } else { words.join(", ") }
}

fn plain_list(plan: Plan) -> Text {
  layout = Layout.of(plan)
  var text = ""
  for bay in layout.bays {
    row = layout.rows.find_where(other => other.faces.has(bay.face)) else panic("it has no row")
    case = case_number(bay.face, plan)
    text.add("Row {row + 1}, case {case}, at {bay.face.square.label()} {bay.face.direction.name}\n")
    for level in 0..plan.floor.case_of(bay.face).shelving.shelves {
      text.add("  Shelf {level + 1}: {plain_shelf(bay, level, plan)}\n")
    }

    text.add("\n")
  }

  ending = signs_of(plan).cut_text("Shelved:").1 else panic("it has no totals")
  "{text}Shelved:{ending}"
}

test "the list says what someone who measured each shelf would find" (scatter: Scatter, seed: u64) {
  for plan in [scatter.plan(), plan_with_rows(seed), plan_with_starts_and_pins(seed)] {
    expect list_of(plan) == plain_list(plan)
  }
}

// Returns the text between each `before` and the next `after`.
fn all_between(before: Str, after: Str, list: Str) -> List<Text> {
  list.split_text(before).list()[1..].map(rest => Text(rest.cut_text(after).0))
}

test "the figures that are printed for a subject add up to its length" (
  scatter: Scatter,
  seed: u64,
) {
  for plan in [scatter.plan(), plan_with_rows(seed), plan_with_starts_and_pins(seed)] {
    list = list_of(plan)
    for subject in plan.subjects {
      shelved = all_between(" {subject.name} (", " cm)", list)
        .sum(figure => figure.to_int() else panic("{figure} isn't in whole centimetres"))
      overflow = all_between("\n  {subject.name}: ", " m\n", list)
        .sum(figure => Int(collection.parse_metres(figure) else panic("{figure} isn't in metres")))
      expect shelved + overflow == subject.length
    }
  }
}
