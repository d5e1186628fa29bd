import ./collection { metres }
import ./example
import ./fixtures { south, two_rows }
import ./generators { Scatter, plan_with_rows, plan_with_starts_and_pins }
import ./librarian { Librarian, after, end_key }
import ./questions { beginning, case_number, signs_of }
import ./sketch { plan_of, sketch, walk }

fn sign_of(index: Size, plan: Plan) -> List<Text> { sign(index, plan, Layout.of(plan)) }

// Returns the text below a sign's heading, without the box.
fn words_on(lines: [Text]) -> List<Text> {
  lines[4..lines.size - 1].map(line => Text(line.trim_prefix("│").trim_suffix("│").trim()))
}

test "a sign names its subjects, their cases and the rows that they run on to" {
  expect sign_of(2, example.plan()) == [
    "For the left end, at 7,3, of the row that faces south:",
    "┌──────────────────────────────────────────────────┐",
    "│ ROW 3                                            │",
    "├──────────────────────────────────────────────────┤",
    "│ 300 Society                                      │",
    "│     cases 1-2, from row 2                        │",
    "│ 500 Science                                      │",
    "│     cases 2-5                                    │",
    "│ 600 Technology                                   │",
    "│     cases 5-6, continues in row 4                │",
    "└──────────────────────────────────────────────────┘",
  ]
}

test "cases are counted from the left in a row that runs backwards" {
  var floor = sketch(["vv", ".."])
  walk(edit floor, 1, 1, "w")
  expect words_on(sign_of(0, plan_of(floor, [("Art", 432), ("Law", 1)])))
    == ["Art", "case 2", "Law", "case 1"]
}

test "a row that's empty or off the path still has a sign" {
  expect words_on(sign_of(1, plan_of(sketch(["="]), [("Art", 1)]))) == ["No books in this row"]
}

test "a long or wide name is wrapped inside the box, and none of it is lost" {
  name = each("x", "図書", "é").repeat(60)
  var floor = sketch(["v", "."])
  walk(edit floor, 0, 1, "")
  lines = sign_of(0, plan_of(floor, [(name, 1)]))
  expect lines[1..].all(line => tui.display_width(line) == 52)
  expect words_on(lines).join("") == name + "case 1"
}

test "a subject that leaves a row and comes back has directions for each part" {
  var floor = sketch(["vvv.v", ".....", ".^..."])
  walk(edit floor, 0, 1, "eeee")
  plan = plan_of(floor, [("Art", 5 * 432)])
  expect words_on(sign_of(1, plan)) == ["Art", "case 1, from row 1, continues in row 1"]
  expect words_on(sign_of(2, plan)) == ["Art", "case 1, from row 1"]
  expect words_on(sign_of(0, plan))
    == ["Art", "cases 1-2, continues in row 2", "case 3, from row 2, continues in row 3"]
}

// Rows and cases are counted from 1, as on a sign.
data Stop { row: Int, cases: List<Int> }

// Follows one subject's books from the first to the last, as a browser would.
fn browse(subject: Size, plan: Plan, layout: Layout) -> List<Stop> {
  var stops = List<Stop>()
  for bay in layout.bays {
    if not bay.stretches.any(stretch => stretch.subject == subject) { continue }
    row = (layout.rows.find_where(other => other.faces.has(bay.face)) else panic("it has no row"))
      + 1
    if stops.last()?.row != row { stops.push(Stop { row, cases: [] }) }
    stops[stops.size - 1].cases.push(case_number(bay.face, plan))
  }

  stops
}

fn plain_numbers(cases: [Int]) -> Text {
  var text = ""
  for number in cases.sorted() {
    if not cases.has(number - 1) {
      text.add(", {number}")
    } else if not cases.has(number + 1) {
      text.add("-{number}")
    }
  }

  text.trim_prefix(", ")
}

fn plain_words(row: Int, plan: Plan, layout: Layout) -> List<Text> {
  var words = List<Text>()
  for index, subject in plan.subjects {
    stops = browse(index, plan, layout)
    for at, stop in stops {
      if stop.row != row { continue }
      var line = "{if stop.cases.size > 1 { "cases" } else { "case" }} {plain_numbers(stop.cases)}"
      if at > 0 { line.add(", from row {stops[at - 1].row}") }
      if at + 1 < stops.size { line.add(", continues in row {stops[at + 1].row}") }
      words.push_unique(subject.name)
      words.push(line)
    }
  }

  if words.is_empty() { ["No books in this row"] } else { words }
}

test "a sign gives the cases and the rows that a browser of each subject finds" (
  scatter: Scatter,
  seed: u64,
) {
  for plan in [scatter.plan(), plan_with_rows(seed), plan_with_starts_and_pins(seed)] {
    layout = Layout.of(plan)
    for index, row in layout.rows {
      lines = sign(index, plan, layout)
      left_end =
        row.faces.first_where(face => case_number(face, plan) == 1) else panic("it has no end")
      expect lines[0].ends_with(
        "at {left_end.square.label()}, of the row that faces {left_end.direction.name}:"
      )
      expect lines[2].contains(" ROW {index + 1} ")

      // Joining the lines undoes any wrapping.
      expect words_on(lines).join(" ") == plain_words(index + 1, plan, layout).join(" ")
    }
  }
}

test "the signs page scrolls to the last row" {
  var librarian = Librarian.new(example.plan())
  librarian.press("3")
  expect librarian.screen.contains("ROW 1") and not librarian.screen.contains("ROW 7")
  librarian.press(end_key)
  expect librarian.screen.contains("ROW 7")
  expect after("3").screen.contains("There are no rows yet.")
}

test "the printout has every sign, and then the overflow" {
  text = signs_of(example.plan())
  expect text.count("ROW ") == 7
  expect text.ends_with("┘\n\nShelved: 168.48 m\nOverflow: 1.22 m\n  Junior facts: 1.22 m\n")
}

test "the printout has a sign for each row, and lists all that isn't on a case" (seed: u64) {
  plan = plan_with_rows(seed)
  layout = Layout.of(plan)
  stretches = layout.bays.flat_map(bay => bay.stretches)
  var shelved = 0, missing = 0, listed = ""
  for at, subject in plan.subjects {
    found =
      stretches.filter(stretch => stretch.subject == at).sum(stretch => stretch.end - stretch.start)
    shelved += found
    missing += subject.length - found
    if found < subject.length {
      listed.add("  {subject.name}: {metres(subject.length - found)} m\n")
    }
  }

  text = printout(plan, layout)
  expect text.ends_with("Shelved: {metres(shelved)} m\nOverflow: {metres(missing)} m\n{listed}")
  expect text.count("│ ROW ") == plan.floor.faces().count(face => case_number(face, plan) == 1)
}

test "the printout ends with a line for each ignored pin, in the subjects' order" {
  var plan = two_rows([100, 100, 1000])
  for at, column in [5, 7, 2] { plan.subjects[at].pin = south(column) }
  expect signs_of(plan).ends_with("  C: 6.68 m\nPin ignored: C, at 2,1 south, is out of order\n")

  plan.floor.shorten_path(6)
  expect signs_of(plan).lines().last_items(3) == [
    "  C: 3.36 m",
    "Pin ignored: B, at 7,1 south, is off the path",
    "Pin ignored: C, at 2,1 south, is out of order",
  ]
}

test "a pin is ignored while the path is cut short of it, and works again after undo" {
  var plan = two_rows([100, 100])
  plan.subjects[1].pin = south(6)
  var librarian = Librarian.new(plan)
  librarian.press("jllllc")
  expect beginning(librarian.app.plan, 1) == "shelf 2 at 1,1"
  expect printout(librarian.app.plan, librarian.app.layout)
    .ends_with("\nPin ignored: B, at 6,1 south, is off the path\n")
  librarian.press("u")
  expect beginning(librarian.app.plan, 1) == "shelf 1 at 6,1"
  expect printout(librarian.app.plan, librarian.app.layout).ends_with("Overflow: 0 m\n")
}
