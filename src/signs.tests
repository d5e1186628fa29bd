import ./example
import ./librarian { Librarian, after }
import ./sketch { Scatter, plan_of, sketch, walk }

fn sign_of(index: Size, plan: Plan) -> List<Text> { sign(index, plan, Layout.of(plan)) }

// Returns the text below a sign's heading, without the box.
fn words_on(lines: [Text]) -> List<Text> {
  lines[4..lines.size - 1].map(line => Text(line.trim_prefix("│").trim_suffix("│").trim()))
}

test "a sign names its subjects, their cases and the rows that they run on to" {
  expect sign_of(2, example.plan()) == [
    "For the left end, at 7,3, of the row that faces south:",
    "┌──────────────────────────────────────────────────┐",
    "│ ROW 3                                            │",
    "├──────────────────────────────────────────────────┤",
    "│ 300 Society                                      │",
    "│     cases 1-2, from row 2                        │",
    "│ 500 Science                                      │",
    "│     cases 2-5                                    │",
    "│ 600 Technology                                   │",
    "│     cases 5-6, continues in row 4                │",
    "└──────────────────────────────────────────────────┘",
  ]
}

test "cases are counted from the left in a row that runs backwards" {
  var floor = sketch(["vv", ".."])
  walk(edit floor, 1, 1, "w")
  expect words_on(sign_of(0, plan_of(floor, [("Art", 432), ("Law", 1)])))
    == ["Art", "case 2", "Law", "case 1"]
}

test "a row that's empty or off the path still has a sign" {
  expect words_on(sign_of(1, plan_of(sketch(["="]), [("Art", 1)]))) == ["No books in this row"]
}

test "a long or wide name is wrapped inside the box, and none of it is lost" {
  name = each("x", "図書", "é").repeat(60)
  var floor = sketch(["v", "."])
  walk(edit floor, 0, 1, "")
  lines = sign_of(0, plan_of(floor, [(name, 1)]))
  expect lines[1..].all(line => tui.display_width(line) == 52)
  expect words_on(lines).join("") == name + "case 1"
}

test "a sign lists just the subjects that are on its row, in order" (scatter: Scatter) {
  plan = scatter.plan()
  layout = Layout.of(plan)
  for index, row in layout.rows {
    var expected = List<Text>()
    for bay in layout.bays.filter(other => row.faces.has(other.face)) {
      for stretch in bay.stretches { expected.push_unique(plan.subjects[stretch.subject].name) }
    }

    expect words_on(sign(index, plan, layout)).filter(line => line.starts_with("Subject"))
      == expected
  }
}

test "the signs page scrolls to the last row" {
  var librarian = Librarian.new(example.plan())
  librarian.press("3")
  expect librarian.screen.contains("ROW 1") and not librarian.screen.contains("ROW 7")
  librarian.press("\x1b[F")
  expect librarian.screen.contains("ROW 7")
  expect after("3").screen.contains("There are no rows yet.")
}

test "the printout has every sign, and then the overflow" {
  text = printout(example.plan(), Layout.of(example.plan()))
  expect text.count("ROW ") == 7
  expect text.ends_with("┘\n\nShelved: 168.48 m\nOverflow: 1.22 m\n  Junior facts: 1.22 m\n")
}
